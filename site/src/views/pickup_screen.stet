import ../reader
import ../rules/catalog { Branch, WorkId }
import ../rules/credits { Pick }
import ./at_home { AtHome }
import ./choice_notice { ChoiceNotice }
import ./pickup_stop { Stop }
import ./pickup_toolbar { Toolbar }
import ./wording
import ./work_card { WorkCard }

const sample_list: List<WorkId> = [
  "the-salt-ledger", "low-water", "the-pilots-widow", "mrs-anstys-bell", "the-vicar-regrets",
  "the-orchard-deck", "turnover", "islands-that-werent", "too-many-zucchini", "a-bonded-death",
]

pub view PickupScreen() {
  live stops = Branch.all.filter(branch => reader.picks.any(pick => pick.volume.branch == branch))
  live waiting = reader.wanted_listings.filter(listing => reader.waiting.has(listing.work.id))

  <header>
    <hgroup>
      <h1>"Your pickup list"</h1>
      <p role="status">{summary(reader.picks, @stops.size)}</p>
    </hgroup>
    <Toolbar/>
  </header>
  if reader.wanted_listings.is_empty() { <NothingWanted/> }
  for left_out in reader.left_out key left_out.choice.work { <ChoiceNotice left_out={left_out}/> }
  for index, branch in @stops key branch {
    <Stop
      number={index + 1}
      branch={branch}
      picks={reader.picks.filter(pick => pick.volume.branch == branch)}
    />
  }
  <AtHome/>
  if not @waiting.is_empty() {
    <section class="not-today">
      <header>
        <h2>"On your list, but not for today"</h2>
        <a href="/?screen=reservations">"See what to reserve"</a>
      </header>
      <ul>
        for listing in @waiting key listing.work.id { <WorkCard listing={listing}/> }
      </ul>
    </section>
  }
}

fn summary(picks: [Pick], stops: Int) -> Text {
  if picks.is_empty() { return "There’s nothing to collect today." }
  wording.trip(picks.sum(pick => Int(pick.supplies.size)), picks.size, stops)
}

view NothingWanted() {
  <div class="empty sheet">
    <h2>"Choose the stories, and leave the editions to us"</h2>
    <p>
      "Add some works, and this page finds the volumes that cover them in the fewest stops, and lists those by shelf."
    </p>
    <div class="row">
      <a class="button primary" href="/">"Browse the catalog"</a>
      <button on.click={reader.set_wanted(sample_list, true)}>"Try a sample list"</button>
    </div>
  </div>
}
