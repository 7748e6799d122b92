// Finds the least tiring way to collect some works. This is only a proposal, and covering.stet
// keeps the rules whatever is proposed.
import ./catalog { Branch, Volume, VolumeId, WorkId }
import ./waits { wait_days }

// A work, and how many days the reader can wait for it. That's none if any wait will do.
pub data Need { work: WorkId, days: Int? }

pub fn Need.is_met_by(self, volume: Volume) -> Bool {
  if not volume.contains(@work) { return false }
  days = @days else return true
  wait_days(volume) <= days
}

// These are the answers so far, by the works that were still needed.
type Solved = Map<List<Need>, List<Volume>>

// Returns volumes that meet all the needs between them, from as few branches as possible beyond
// those `visited`, and then in as few volumes. It's empty if those offered can't.
pub fn propose(
  offered: [Volume],
  needed: [Need],
  visited: [Branch],
  days_to_trip: Int = 0,
) -> List<Volume> {
  trips = branch_sets().filter(branches => {
    visited.all(branch => branches.has(branch))
      and covers(within_reach(offered, branches, days_to_trip), needed)
  })

  fewest_stops = trips.map(branches => branches.size).min() else return []
  plans = trips.filter(branches => branches.size == fewest_stops).map(branches => {
    var solved: Solved = Map()
    lightest_cover(within_reach(offered, branches, days_to_trip), needed, edit solved)
  })

  plans.min_by(plan => burden(plan)) else panic("some trip has the fewest stops")
}

pub fn covers(volumes: [Volume], needs: [Need]) -> Bool {
  needs.all(need => volumes.any(volume => need.is_met_by(volume)))
}

// A volume that won't be ready for the trip makes no stop on it, so it may be at any branch.
fn within_reach(volumes: [Volume], branches: [Branch], days_to_trip: Int) -> List<Volume> {
  volumes.filter(volume => branches.has(volume.branch) or wait_days(volume) > days_to_trip)
}

fn branch_sets() -> List<List<Branch>> {
  var sets: List<List<Branch>> = [[]]
  for branch in Branch.all { sets += sets.map(others => others + [branch]) }
  sets
}

// Some volume has to supply the first work, so this tries each one that could. It's quick when the
// works that are bound together are near each other in `needed`, since few remainders then differ.
fn lightest_cover(offered: [Volume], needed: [Need], edit solved: Solved) -> List<Volume> {
  first = needed.first() else return []
  if solved.get(needed) is some(known) { return known }

  var plans = List<List<Volume>>()
  for volume in offered {
    if not first.is_met_by(volume) { continue }
    rest = needed.filter(need => not need.is_met_by(volume))
    plans.push(lightest_cover(offered, rest, edit solved) + [volume])
  }

  lightest = plans.min_by(plan => burden(plan)) else panic("each need was checked to have a volume")
  solved[needed.list()] = lightest
  lightest
}

// Fewer volumes are better, then sooner ones, and then thinner ones. The ids settle every tie in
// the same way, which keeps the rest of a plan still when one of its volumes is bagged or reserved.
data Burden { volumes: Int, days_of_waiting: Int, works_bound: Int, ids: List<VolumeId> }
Burden is Ordered

fn burden(plan: [Volume]) -> Burden {
  Burden {
    volumes: plan.size,
    days_of_waiting: plan.sum(wait_days),
    works_bound: plan.sum(volume => Int(volume.edition.works.size)),
    ids: plan.map(volume => volume.id).sorted(),
  }
}

// This orders whole trips as `propose` does, by their stops first.
pub type Cost { stops: Int, burden: Burden }
pub Cost is Ordered

pub fn cost(trip: [Volume]) -> Cost {
  stops = Branch.all.count(branch => trip.any(volume => volume.branch == branch))
  Cost { stops, burden: burden(trip) }
}
