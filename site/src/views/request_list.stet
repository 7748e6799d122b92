// Copies that are suggested or reserved, and when to expect each one.
import locale
import time
import ../collection/collection { library, works_with_ids }
import ../reader
import ../rules/reserving { Request, days_late }
import ../rules/waits { wait_days }
import ./supplies { Supplies }
import ./wording

pub view RequestList(requests: [Request], today: time.Date?) {
  <ul tabindex="-1">
    for request in requests key request.volume.id { <Line request={request} today={today}/> }
  </ul>
}

view Line(request: Request, today: time.Date?) {
  edition = request.volume.edition
  source = "{wording.format_and_year(edition)}, at {request.volume.branch.label}"
  days = wait_days(request.volume)

  <li class="request">
    <div>
      <strong class="volume-title">{edition.title}</strong>
      <p class="edition muted">{source}</p>
      <p>
        <span class="days">{days.with_noun("day", "days")}</span>
        if today?.plus_days(days) is some(date) {
          ", "<span class="expected">"around {locale.date(date, style: :long)}"</span>
        }
      </p>
      <Credits request={request}/>
    </div>
    <Controls request={request} name="{edition.title}, {source}"/>
    <p class="on-paper">
      if request.is_reserved { "Already reserved" } else { "To reserve" }
    </p>
  </li>
}

// Two lines may have the same title, so `name` says which copy this is.
view Controls(request: Request, name: Str) {
  <div class="controls">
    <label>
      <input
        type="checkbox"
        aria-label="I’ve reserved it: {name}"
        checked={request.is_reserved}
        on.change={reader.set_reserved(request.volume.id, checked)}
      />
      "I’ve reserved it"
    </label>
    if request.is_reserved {
      <button
        class="small"
        aria-label="Collected: {name}"
        on.click={reader.collect(request.volume.id)}
      >
        "Collected"
      </button>
    }
  </div>
}

view Credits(request: Request) {
  if request.supplies.is_empty() {
    <p class="unneeded muted">"Your list doesn’t need this copy, so you can cancel it."</p>
    return
  }

  <Supplies edition={request.volume.edition} works={request.supplies}/>
  for work in works_with_ids(request.supplies) {
    days = days_late(request.volume, work.id, library, reader.ticks) else continue
    <p class="late muted">
      "{work.title} comes {days.with_noun("day", "days")} later than it could."
    </p>
  }
}
