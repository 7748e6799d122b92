// What to collect at one branch, shelf by shelf.
import ../reader
import ../rules/catalog { Branch }
import ../rules/credits { Pick }
import ./floor_plan { FloorPlan }
import ./supplies { Supplies }
import ./wording

pub view Stop(number: Int, branch: Branch, picks: List<Pick>) {
  <section class="stop sheet">
    <header>
      <p class="eyebrow">"Stop {number}"</p>
      <h2>{branch.label}</h2>
      <p class="muted">{branch.address}</p>
      <FloorPlan picks={picks}/>
    </header>
    <div class="shelves">
      for shelf, from_shelf in picks.group_by(pick => pick.volume.edition.shelf) {
        <div>
          <h3 class="eyebrow">{shelf.label}</h3>
          <ul tabindex="-1">
            for pick in from_shelf key pick.volume.id { <Line pick={pick}/> }
          </ul>
        </div>
      }
    </div>
  </section>
}

view Line(pick: Pick) {
  edition = pick.volume.edition
  if_covered = if edition.works.any(work => reader.wanted_at_home.has(work)) {
    "Your other volumes cover this, so you can put it back."
  } else {
    "The rest of your bag covers this, so you can put it back."
  }

  <li class="pick" class.taken={pick.is_in_bag}>
    <label>
      <input
        type="checkbox"
        aria-label="In my bag: {edition.title}"
        checked={pick.is_in_bag}
        on.change={reader.set_in_bag(pick.volume.id, checked)}
      />
      <span class="mark">{edition.shelf_mark}</span>
      <span>
        <strong class="volume-title">{edition.title}</strong>
        <span class="edition muted">{wording.format_and_year(edition)}</span>
        if pick.is_chosen { " "<span class="chosen badge primary">"Your choice"</span> }
      </span>
    </label>
    <Supplies edition={edition} works={pick.supplies} if_covered={if_covered}/>
  </li>
}
