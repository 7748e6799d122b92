// The copies that a reader has asked for in particular.
import ./catalog { Catalog, Volume, VolumeId, WorkId }
import ./listings { can_take_now, is_takeable }
import ./ticks { Ticks }

// An omnibus that's chosen for one of its works isn't chosen for the others.
pub data Choice { work: WorkId, volume: VolumeId }

pub spec fn counts(choice: Choice, catalog: Catalog, ticks: Ticks, wanted: [WorkId]) -> Bool {
  wanted.has(choice.work) and any volume in catalog.volumes {
    volume.id == choice.volume
      and volume.edition.works.has(choice.work)
      and can_take_now(volume, ticks)
  }
}

pub spec fn is_chosen(
  volume: Volume,
  catalog: Catalog,
  ticks: Ticks,
  wanted: [WorkId],
  choices: [Choice],
) -> Bool {
  any choice in choices {
    choice.volume == volume.id and counts(choice, catalog, ticks, wanted)
  }
}

// Returns the choices that count. The pickup list goes by these alone.
pub fn counted(
  catalog: Catalog,
  ticks: Ticks,
  wanted: [WorkId],
  choices: [Choice],
) -> List<Choice> {
  claim result == choices.filter(choice => counts(choice, catalog, ticks, wanted))

  choices.filter(choice => {
    wanted.has(choice.work) and catalog.volumes.any(volume => {
      volume.id == choice.volume and volume.contains(choice.work) and is_takeable(volume, ticks)
    })
  })
}

// Returns the copies of the choices that count, in the order that they were chosen.
pub fn chosen_copies(
  catalog: Catalog,
  ticks: Ticks,
  wanted: [WorkId],
  choices: [Choice],
) -> List<Volume> {
  claim every volume: Volume {
    result.has(volume)
      == (catalog.volumes.has(volume) and is_chosen(volume, catalog, ticks, wanted, choices))
  }

  counted(catalog, ticks, wanted, choices)
    .flat_map(choice => catalog.volumes.filter(volume => volume.id == choice.volume))
}
