// Finds the least tiring way to collect some works. This is only a proposal, and pickup.stet keeps
// the pickup list's rules whatever is proposed.
import ./catalog { Branch, Volume, VolumeId, WorkId }

// These are the answers so far, by the works that were still needed.
type Solved = Map<List<WorkId>, List<Volume>>

// Returns volumes that contain all the needed works between them, from as few branches as possible
// beyond those `visited`, and then in as few volumes. It's empty if the shelves can't supply them.
pub fn propose(shelved: [Volume], needed: [WorkId], visited: [Branch]) -> List<Volume> {
  trips = branch_sets().filter(branches => {
    visited.all(branch => branches.has(branch)) and covers(held_at(shelved, branches), needed)
  })

  fewest_stops = trips.map(branches => branches.size).min() else return []
  plans = trips.filter(branches => branches.size == fewest_stops).map(branches => {
    var solved: Solved = Map()
    lightest_cover(held_at(shelved, branches), needed, edit solved)
  })

  plans.min_by(plan => burden(plan)) else panic("some trip has the fewest stops")
}

pub fn covers(volumes: [Volume], works: [WorkId]) -> Bool {
  works.all(work => volumes.any(volume => volume.contains(work)))
}

fn held_at(volumes: [Volume], branches: [Branch]) -> List<Volume> {
  volumes.filter(volume => branches.has(volume.branch))
}

fn branch_sets() -> List<List<Branch>> {
  var sets: List<List<Branch>> = [[]]
  for branch in Branch.all { sets += sets.map(others => others + [branch]) }
  sets
}

// Some volume has to supply the first work, so this tries each one that could. It's quick when the
// works that are bound together are near each other in `needed`, since few remainders then differ.
fn lightest_cover(shelved: [Volume], needed: [WorkId], edit solved: Solved) -> List<Volume> {
  first = needed.first() else return []
  if solved.get(needed) is some(known) { return known }

  var plans = List<List<Volume>>()
  for volume in shelved {
    if not volume.contains(first) { continue }
    rest = needed.filter(work => not volume.contains(work))
    plans.push(lightest_cover(shelved, rest, edit solved) + [volume])
  }

  lightest =
    plans.min_by(plan => burden(plan)) else panic("the shelves were checked for every work")
  solved[needed.list()] = lightest
  lightest
}

// Fewer volumes are better, and then thinner ones. The ids settle every tie in the same way, which
// keeps the rest of a plan still when one of its volumes goes into the reader's bag.
fn burden(plan: [Volume]) -> (Int, Int, List<VolumeId>) {
  (
    plan.size,
    plan.sum(volume => Int(volume.edition.works.size)),
    plan.map(volume => volume.id).sorted(),
  )
}
