// What the library owns. A work is a story, an edition prints one or more works, and a volume is
// one physical copy of an edition.

pub table Format | label: Str {
  hardback       | "Hardback"
  paperback      | "Paperback"
  large_print    | "Large print"
  audiobook      | "Audiobook"
}

pub table Language | label: Str {
  english          | "English"
  spanish          | "Spanish"
  french           | "French"
  polish           | "Polish"
}

pub table Branch | label: Str     | address: Str {
  central        | "Central"      | "1 Corn Exchange Square"
  saltgate       | "Saltgate"     | "The Old Customs House"
  millbrook      | "Millbrook"    | "40 Weir Lane"
  orchard        | "Orchard Hill" | "Pippin Road, by the school"
}

// The shelves are in the order that someone passes them on a walk round a branch.
pub table Shelf | label: Str {
  fiction       | "Fiction"
  crime         | "Crime"
  speculative   | "SF & fantasy"
  nonfiction    | "Nonfiction"
  languages     | "Languages"
  children      | "Children"
  audiobooks    | "Audiobooks"
  large_print   | "Large print"
}

pub type WorkId = Text
pub type VolumeId = Text

pub data SeriesPlace { name: Text, number: Int }

pub data Work {
  key id: WorkId,
  title: Text,
  author: Text,
  year: Int,
  subjects: List<Text> = [],
  series: SeriesPlace? = none,
  blurb: Text = "",
}

pub data Edition {
  title: Text,
  works: List<WorkId>,
  format: Format,
  language: Language,
  year: Int,
  shelf: Shelf,
  shelf_mark: Text,
}

// `due_in` counts days from today, so it's negative for a loan that's overdue.
pub type Whereabouts = on_shelf | on_loan(due_in: i16)

pub data Volume {
  key id: VolumeId,
  edition: Edition,
  branch: Branch,
  whereabouts: Whereabouts,
  reservations: u16,
}

pub fn Edition.is_omnibus(self) -> Bool { @works.size > 1 }

pub fn Volume.contains(self, work: Str) -> Bool { @edition.works.has(work) }

pub type CatalogError =
  | repeated_work(WorkId)
  | repeated_volume(VolumeId)
  | unknown_work(WorkId)
  | bound_twice(WorkId)

pub type Catalog { pub readonly works: List<Work>, pub readonly volumes: List<Volume> }
  // No work is entered twice.
  claim every later in 0..@works.size {
    every earlier in 0..later { @works[earlier].id != @works[later].id }
  }
  // The bag goes by id, so ticking one volume off can't tick another.
  claim @volumes.all_distinct(volume => volume.id)
  // An edition names only the catalog's works, and each of them once, so counts of works are true.
  claim every volume in @volumes { has_sound_contents(volume.edition, @works) }

spec fn has_sound_contents(edition: Edition, works: [Work]) -> Bool {
  edition.works.all_distinct(id => id) and every id in edition.works {
    any work in works { work.id == id }
  }
}

pub fn Catalog.new() -> Catalog { Catalog { works: [], volumes: [] } }

pub fn Catalog.add_work(edit self, take work: Work) {
  claim succeeds == every other in old @works { other.id != (old work).id }
  claim if fails {
    identical(self, old self)
  } else {
    @works == old @works + [old work] and @volumes == old @volumes
  }

  if @works.any(other => other.id == work.id) { fail CatalogError.repeated_work(work.id) }
  @works.push(work)
}

pub fn Catalog.add_volume(edit self, take volume: Volume) {
  spec is_new = every other in old @volumes { other.id != (old volume).id }
  claim succeeds == (is_new and has_sound_contents((old volume).edition, @works))
  claim if fails {
    identical(self, old self)
  } else {
    @volumes == old @volumes + [old volume] and @works == old @works
  }

  if @volumes.any(other => other.id == volume.id) { fail CatalogError.repeated_volume(volume.id) }
  for position, id in volume.edition.works {
    if not @works.any(work => work.id == id) { fail CatalogError.unknown_work(id) }
    if volume.edition.works[..position].has(id) { fail CatalogError.bound_twice(id) }
  }

  @volumes.push(volume)
}

pub fn count_editions(volumes: [Volume]) -> Int {
  Set.of(volumes.map(volume => volume.edition)).size
}

// Whether the work is in one of the volumes with these ids.
pub spec fn is_inside(catalog: Catalog, ids: [VolumeId], work: Str) -> Bool {
  any volume in catalog.volumes { ids.has(volume.id) and volume.edition.works.has(work) }
}
