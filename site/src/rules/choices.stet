// The copies that a reader has asked for in particular.
import ./catalog { VolumeId, WorkId }

// An omnibus that's chosen for one of its works isn't chosen for the others.
pub data Choice { work: WorkId, volume: VolumeId }
