// Everything that's saved about a reader.
import json { Json }
import ./rules/catalog { Catalog, VolumeId, WorkId }
import ./rules/lists { set_member }
import ./rules/ticks { Ticks }

pub data Profile {
  ticks: Ticks = Ticks {},
  wanted: List<WorkId> = [],
  finished: List<WorkId> = [],
  // These are the volumes that have been ticked off the pickup list.
  bag: List<VolumeId> = [],
}

pub Profile is Json

pub fn Profile.set_wanted(edit self, catalog: Catalog, work: WorkId, is_wanted: Bool) {
  set_member(edit @wanted, work, is_wanted)

  // A volume leaves the bag with its last wanted work, or it would still be ticked on a later trip.
  useful = catalog.volumes.filter(volume => volume.edition.works.any(id => @wanted.has(id)))
  @bag.retain(id => useful.any(volume => volume.id == id))
}

pub fn Profile.set_finished(edit self, catalog: Catalog, work: WorkId, is_finished: Bool) {
  set_member(edit @finished, work, is_finished)
  if is_finished { @set_wanted(catalog, work, false) }
}

// Puts these works back as they were `before`, and keeps whatever else has changed since. So it
// leaves alone the volumes that the reader has `put_back` on the shelf in the meantime.
pub fn Profile.restore(
  edit self,
  catalog: Catalog,
  works: [WorkId],
  before: Profile,
  put_back: [VolumeId],
) {
  for work in works {
    set_member(edit @finished, work, before.finished.has(work))
    if not before.wanted.has(work) { continue }

    set_member(edit @wanted, work, true)
    for volume in catalog.volumes {
      if volume.contains(work) and before.bag.has(volume.id) and not put_back.has(volume.id) {
        set_member(edit @bag, volume.id, true)
      }
    }
  }
}
