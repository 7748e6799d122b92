// Draws every copy of a work as a spine on a small shelf.
import ../reader
import ../rules/catalog { Volume, count_editions }
import ../rules/ticks { Ticks }
import ../rules/waits { wait_days }
import ./wording

table Look | label: Str {
  ready    | "On the shelf"
  waiting  | "Out or reserved"
  unticked | "Not ticked"
}

fn look_of(volume: Volume, ticks: Ticks) -> Look {
  if not ticks.accepts(volume) {
    :unticked
  } else if wait_days(volume) == 0 {
    :ready
  } else {
    :waiting
  }
}

fn describe(volume: Volume) -> Text {
  edition = volume.edition
  "{edition.title}. {wording.format(edition)} at {volume.branch.label}. {wording.whereabouts(volume)}."
}

pub view Spines(volumes: [Volume]) {
  editions = count_editions(volumes).with_noun("edition", "editions")

  <div class="holdings">
    <span class="plank" aria-hidden="true">
      for volume in volumes {
        <span
          class="spine {look_of(volume, reader.ticks).name} {volume.edition.format.name}"
          class.omnibus={volume.edition.is_omnibus()}
          data-tip={describe(volume)}
        ></span>
      }
    </span>
    <small class="muted">"{volumes.size.with_noun("copy", "copies")} of {editions}"</small>
  </div>
}

pub view SpineLegend() {
  <div class="legend muted" aria-hidden="true">
    for look in Look.all {
      <span><span class="spine {look.name}"></span>{look.label}</span>
    }
    <span><span class="spine unticked omnibus"></span>"Omnibus"</span>
  </div>
}
