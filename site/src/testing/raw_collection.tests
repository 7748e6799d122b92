// Works answers out from the raw collection, without any of the rules' code.
import ../collection/collection { library }
import ../rules/catalog { Volume }
import ../rules/ticks { Ticks }

fn is_ticked(volume: Volume, ticks: Ticks) -> Bool {
  ticks.branches.has(volume.branch)
    and ticks.formats.has(volume.edition.format)
    and ticks.languages.has(volume.edition.language)
}

pub fn free_copies(ticks: Ticks) -> List<Volume> {
  library.volumes.filter(volume => {
    volume.whereabouts == :on_shelf and volume.reservations == 0 and is_ticked(volume, ticks)
  })
}

pub fn titles_on_shelves(ticks: Ticks) -> List<Text> {
  free = free_copies(ticks)
  works = library.works.filter(work => free.any(volume => volume.edition.works.has(work.id)))
  works.map(work => work.title).sorted()
}

fn raw_wait(volume: Volume) -> Int {
  21 * Int(volume.reservations) + match volume.whereabouts {
    :on_shelf => 0
    :on_loan(0) => 1
    :on_loan(due_in) => if due_in < 0 { 7 } else { Int(due_in) }
  }
}

pub fn shortest_raw_wait(title: Str, ticks: Ticks) -> Int? {
  work = library.works.first_where(it => it.title == title) else panic("there's no such work")
  acceptable =
    library.volumes.filter(volume => volume.edition.works.has(work.id) and is_ticked(volume, ticks))
  acceptable.map(raw_wait).min()
}
