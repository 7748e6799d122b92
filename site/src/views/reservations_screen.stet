import icons { Icon }
import locale
import time
import ../reader
import ../rules/reserving { Request }
import ./request_list { RequestList }
import ./today { current_day }
import ./wording
import ./work_card { WorkCard }

pub view ReservationsScreen() {
  live day = current_day()
  live on_trip = reader.outlook.requests.filter(request => request.is_on_trip)
  live later = reader.outlook.requests.filter(request => not request.is_on_trip)
  live unsuitable =
    reader.wanted_listings.filter(listing => reader.outlook.unsuitable.has(listing.work.id))
  live is_empty = reader.outlook.requests.is_empty() and @unsuitable.is_empty()

  <hgroup>
    <h1>"Reservations"</h1>
    <p>"A reservation here is only your note. You must still ask the library."</p>
  </hgroup>
  <div class="row toolbar">
    <WeeksToTrip/>
    if not @is_empty {
      <button on.click={Window.print()}><Icon name={icons.printer}/>"Print"</button>
    }
  </div>
  if @is_empty { <NothingToReserve/> }
  if not @on_trip.is_empty() { <NextTrip requests={@on_trip} today={@day.date}/> }
  if not @later.is_empty() {
    <section class="later sheet">
      <h2>"Later"</h2>
      <RequestList requests={@later} today={@day.date}/>
    </section>
  }
  if not @unsuitable.is_empty() {
    <section class="no-copy">
      <h2>"No acceptable copy"</h2>
      <ul>
        for listing in @unsuitable key listing.work.id { <WorkCard listing={listing}/> }
      </ul>
    </section>
  }
}

view WeeksToTrip() {
  <label>
    "My next trip is in"
    <select value={reader.weeks_to_trip} on.change={reader.set_weeks_to_trip(value)}>
      for weeks in 1..=3 {
        <option value="{weeks}">{weeks.with_noun("week", "weeks")}</option>
      }
    </select>
  </label>
}

view NextTrip(requests: List<Request>, today: time.Date?) {
  stops = requests.group_by(request => request.volume.branch)
  works = requests.sum(request => Int(request.supplies.size))

  <section class="next-trip sheet">
    <hgroup>
      <h2>"Your next trip"</h2>
      if today?.plus_days(reader.days_to_trip) is some(date) {
        <p class="date">"On {locale.date(date, style: :long)}"</p>
      }
      <p class="summary" role="status">{wording.trip(works, requests.size, stops.size)}</p>
    </hgroup>
    for branch, from_branch in stops {
      <h3 class="eyebrow">{branch.label}</h3>
      <RequestList requests={from_branch} today={today}/>
    }
  </section>
}

view NothingToReserve() {
  <div class="empty sheet">
    <h2>"There’s nothing to reserve."</h2>
    <p>"When a work on your list isn’t for today, this page suggests the copy to ask for."</p>
  </div>
}
