// The copies that a reader has asked for in particular.
import ./catalog { Catalog, Volume, VolumeId, WorkId }
import ./ticks { Ticks }
import ./waits { wait_days }

// An omnibus that's chosen for one of its works isn't chosen for the others.
pub data Choice { work: WorkId, volume: VolumeId }

pub fn can_choose(volume: Volume, ticks: Ticks) -> Bool {
  ticks.accepts(volume) and wait_days(volume) == 0
}

// Returns the choices that count. The pickup list goes by these alone.
pub fn counted(
  catalog: Catalog,
  ticks: Ticks,
  wanted: [WorkId],
  choices: [Choice],
) -> List<Choice> {
  choices.filter(choice => {
    wanted.has(choice.work) and catalog.volumes.any(volume => {
      volume.id == choice.volume and volume.contains(choice.work) and can_choose(volume, ticks)
    })
  })
}
