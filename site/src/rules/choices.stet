// The copies that a reader has asked for in particular.
import ./catalog { Catalog, Volume, VolumeId, WorkId }
import ./listings { can_take_now, is_takeable }
import ./ticks { Ticks }

// An omnibus that's chosen for one of its works isn't chosen for the others.
pub data Choice { work: WorkId, volume: VolumeId }

// A choice is left out if its work is wanted and its copy could be taken today, but that copy is
// neither on the pickup list nor at home. The reader is told why.
pub data LeftOut { choice: Choice, reason: Reason }

// With its work at home, the choice doesn't count. Otherwise it does, but the list covers the work
// with another volume, which would make the copy spare.
pub type Reason = work_is_at_home | copy_is_spare

pub spec fn can_take_copy_of(choice: Choice, catalog: Catalog, ticks: Ticks) -> Bool {
  any volume in catalog.volumes {
    volume.id == choice.volume
      and volume.edition.works.has(choice.work)
      and can_take_now(volume, ticks)
  }
}

pub fn Choice.is_takeable(self, catalog: Catalog, ticks: Ticks) -> Bool {
  claim result == can_take_copy_of(self, catalog, ticks)

  catalog.volumes.any(volume => {
    volume.id == @volume and volume.contains(@work) and is_takeable(volume, ticks)
  })
}

// A choice counts while its copy could be taken today, and its work is sought, which means that
// it's wanted and isn't at home.
pub spec fn counts(choice: Choice, catalog: Catalog, ticks: Ticks, sought: [WorkId]) -> Bool {
  sought.has(choice.work) and can_take_copy_of(choice, catalog, ticks)
}

pub spec fn is_chosen(
  volume: Volume,
  catalog: Catalog,
  ticks: Ticks,
  sought: [WorkId],
  choices: [Choice],
) -> Bool {
  any choice in choices {
    choice.volume == volume.id and counts(choice, catalog, ticks, sought)
  }
}

// Returns the choices that count. The pickup list goes by these alone.
pub fn counted(
  catalog: Catalog,
  ticks: Ticks,
  sought: [WorkId],
  choices: [Choice],
) -> List<Choice> {
  claim result == choices.filter(choice => counts(choice, catalog, ticks, sought))

  choices.filter(choice => sought.has(choice.work) and choice.is_takeable(catalog, ticks))
}

// Returns the copies of the choices that count, in the order that they were chosen.
pub fn chosen_copies(
  catalog: Catalog,
  ticks: Ticks,
  sought: [WorkId],
  choices: [Choice],
) -> List<Volume> {
  claim every volume: Volume {
    result.has(volume)
      == (catalog.volumes.has(volume) and is_chosen(volume, catalog, ticks, sought, choices))
  }

  counted(catalog, ticks, sought, choices)
    .flat_map(choice => catalog.volumes.filter(volume => volume.id == choice.volume))
}
