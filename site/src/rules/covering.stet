// What today's trip and the reservations have in common. Each keeps the volumes that the reader has
// settled on, and adds enough others to meet its needs, with none spare. The differences are all in
// what they pass to `cover`:
//
//              Today's trip, in pickup.stet      The reservations, in reserving.stet
//   offered    the copies that could be taken    the acceptable copies, even if they're out
//   needs      a sought work, in any copy        a waiting work, in a copy that's in time
//   fixed      the bag                           the reservations
//   visited    the branches of the whole bag     those of the reservations that will be ready
import ./catalog { Branch, Volume, VolumeId, WorkId }
import ./planner { Need }

// This is narrowing.is_essential for needs, which a copy may contain and yet be too late for.
pub spec fn meets_a_need_alone(volume: Volume, volumes: [Volume], needs: [Need]) -> Bool {
  any need in needs {
    every other in volumes { need.is_met_by(other) == (other == volume) }
  }
}

// Returns some of the volumes offered, in the same order. `offered` includes the fixed ones.
pub fn cover(
  offered: [Volume],
  needs: [Need],
  fixed: [VolumeId],
  visited: [Branch],
  days_to_trip: Int = 0,
) -> List<Volume> {
  proved require planner.covers(offered, needs)
  claim planner.covers(result, needs)
  claim every volume in result {
    fixed.has(volume.id) or meets_a_need_alone(volume, result, needs)
  }

  claim if offered.all_distinct(volume => volume.id) { result.all_distinct(volume => volume.id) }
  claim every volume in result { offered.has(volume) }
  claim every volume in offered {
    if fixed.has(volume.id) { result.has(volume) }
  }

  settled = offered.filter(volume => fixed.has(volume.id))
  unmet = needs.filter(need => not settled.any(volume => need.is_met_by(volume)))
  proposal = planner.propose(offered, unmet, visited, days_to_trip: days_to_trip)
  without_spares(shortlist(offered, needs, fixed, proposal), needs, fixed)
}

// Keeps the fixed volumes and the proposed ones, as long as that meets every need.
fn shortlist(
  offered: [Volume],
  needs: [Need],
  fixed: [VolumeId],
  proposal: [Volume],
) -> List<Volume> {
  claim if planner.covers(offered, needs) { planner.covers(result, needs) }
  claim if offered.all_distinct(volume => volume.id) { result.all_distinct(volume => volume.id) }
  claim every volume in result { offered.has(volume) }
  claim every volume in offered {
    if fixed.has(volume.id) { result.has(volume) }
  }

  kept = offered.filter(volume => fixed.has(volume.id) or proposal.has(volume))
  if planner.covers(kept, needs) { kept } else { offered.list() }
}

fn without_spares(volumes: [Volume], needs: [Need], fixed: [VolumeId]) -> List<Volume> {
  proved require planner.covers(volumes, needs)
  claim planner.covers(result, needs)
  claim every volume in result {
    fixed.has(volume.id) or meets_a_need_alone(volume, result, needs)
  }

  claim if volumes.all_distinct(volume => volume.id) { result.all_distinct(volume => volume.id) }
  claim every volume in result { volumes.has(volume) }
  claim every volume in volumes {
    if fixed.has(volume.id) { result.has(volume) }
  }

  var kept = volumes.list()
  for at, volume in volumes {
    // One pass is enough, since dropping a volume can't make another one spare.
    invariant every seen in volumes[..at] {
      if kept.has(seen) { fixed.has(seen.id) or meets_a_need_alone(seen, kept, needs) }
    }

    if not fixed.has(volume.id) and is_spare(volume, kept, needs) {
      kept.retain(other => other != volume)
    }
  }

  kept
}

fn is_spare(volume: Volume, volumes: [Volume], needs: [Need]) -> Bool {
  claim if volumes.has(volume) { result != meets_a_need_alone(volume, volumes, needs) }

  needs.all(need => {
    not need.is_met_by(volume) or volumes.any(other => need.is_met_by(other) and other != volume)
  })
}

// Returns those of the works that are in some volume. The catalog's order keeps the books of a
// series together, which the planner needs to be quick.
pub fn works_on_offer(offered: [Volume], works: [WorkId]) -> List<WorkId> {
  claim every work: WorkId {
    result.has(work)
      == (works.has(work) and any volume in offered { volume.edition.works.has(work) })
  }

  bound = Set.of(offered.flat_map(volume => volume.edition.works)).keys()
  bound.filter(work => works.has(work))
}
