import sim
import ./catalog { Branch }
import ./samples { Letter, catalog_of, draw_shelves, every_subset, ids_of, volume }

fn waiting_for(works: [WorkId], reserved: [VolumeId] = []) -> Wishes {
  Wishes { ticks: Ticks {}, waiting: works.list(), reserved: reserved.list(), days_to_trip: 7 }
}

// Gives each copy's id and the works that are credited to it, and then the works that are left.
fn listed(volumes: [Volume], wishes: Wishes) -> Text {
  planned = outlook(catalog_of("a b c d e", volumes), wishes)
  lines = planned.requests.map(it => "{it.volume.id}:{it.supplies.join("")}")
  (lines + planned.unsuitable).join(" ")
}

test "an omnibus brings two works at once, unless that would make one miss the trip" {
  (days, expected) = each((i16(7), "2:ab c"), (i16(8), "1:a 2:b c"))
  volumes = [volume("1", "a", due_in: 1), volume("2", "a b", due_in: days)]
  expect listed(volumes, waiting_for(["a", "b", "b", "c"])) == expected
}

test "a reservation's branch is a stop if it's ready for the trip, even if nothing needs it" {
  (days, expected) = each((i16(7), "2:a 3:"), (i16(8), "1:a 3:"))
  volumes = [
    volume("1", "a", due_in: 1),
    volume("2", "a", branch: :saltgate, due_in: 6),
    volume("3", "e", branch: :saltgate, due_in: days),
  ]

  expect listed(volumes, waiting_for(["a"], reserved: ["3", "lost"])) == expected
}

test "a work is credited to a reservation before a suggestion, and then to the soonest" {
  volumes = [
    volume("1", "a", due_in: 6),
    volume("2", "a", due_in: 5),
    volume("3", "a b", due_in: 1),
  ]
  expect listed(volumes, waiting_for(["a", "b"], reserved: ["1", "2"])) == "3:b 2:a 1:"
}

test "an unacceptable reservation counts, unless it misses the trip and could be bettered" {
  slow = volume("1", "a b", branch: :orchard, due_in: 30)
  wishes = waiting_for(["a", "b"], reserved: ["1"])
  expect listed([slow, volume("2", "a", due_in: 30)], wishes) == "1:ab"
  expect listed([slow, volume("2", "a", due_in: 29)], wishes) == "2:a 1:b"
}

test "a work is late only if an acceptable copy would come sooner" {
  omnibus = volume("1", "a b c", branch: :orchard, due_in: 5)
  library = catalog_of("a b c", [omnibus, volume("2", "a", due_in: 2), volume("3", "b", due_in: 6)])
  expect omnibus.edition.works.map(work => days_late(omnibus, work, library, Ticks {}))
    == [3, none, none]
}

// The waits are few and on both sides of each trip's day, so that they often tie or just miss it.
fn draw_library() -> Catalog {
  dues: List<i16> = [-2, 3, 7, 8, 14, 15, 21, 22]
  volumes = draw_shelves().map(it => Volume { ..it, whereabouts: :on_loan(sim.one_of(dues)) })
  catalog_of("a b c d e", volumes)
}

fn draw_wishes() -> Wishes {
  Wishes {
    ticks: Ticks {},
    waiting: ids_of(Letter.all.filter(_ => Sim.below(5) > 0)),
    reserved: List.filled_by(Sim.below(3), _ => "{Sim.below(9)}"),
    days_to_trip: 7 * (1 + Sim.below(3)),
  }
}

// This is a model of README.md's rules under "Reservations". It shares no code with the plan.
fn acceptable_waits(work: Str, library: Catalog) -> List<Int> {
  library.volumes.filter(it => it.edition.works.has(work) and it.branch != :orchard).map(wait_days)
}

fn comes_in_time(it: Volume, work: Str, library: Catalog, days: Int) -> Bool {
  it.edition.works.has(work)
    and (wait_days(it) <= days
      or not acceptable_waits(work, library).any(wait => wait < wait_days(it)))
}

fn cost(subset: [Volume], days: Int) -> (Int, Int, Int, Int) {
  stops =
    Branch.all.count(branch => subset.any(it => it.branch == branch and wait_days(it) <= days))
  (stops, subset.size, subset.sum(wait_days), subset.flat_map(it => it.edition.works).size)
}

test "no set of copies beats the one that's suggested" (_run: u8) {
  set_time_limit(2m)
  (library, wishes) = (draw_library(), draw_wishes())
  days = wishes.days_to_trip
  reserved = library.volumes.filter(it => wishes.reserved.has(it.id))
  free = library.volumes.filter(it => it.branch != :orchard and not reserved.has(it))
  needed = wishes.waiting.filter(work => not acceptable_waits(work, library).is_empty())
  complete = every_subset(free).map(subset => reserved + subset).filter(subset => {
    needed.all(work => subset.any(it => comes_in_time(it, work, library, days)))
  })

  planned = copies(library, wishes)
  expect complete.any(subset => subset.sorted_by(it => it.id) == planned.sorted_by(it => it.id))
  expect cost(planned, days) == complete.map(subset => cost(subset, days)).min()
}

test "the list stays still, in whatever order its suggestions are reserved" (_run: u8) {
  library = draw_library()
  var wishes = draw_wishes()
  planned = copies(library, wishes)

  var left = planned.filter(it => not wishes.reserved.has(it.id))
  while not left.is_empty() {
    wishes.reserved.push(left.remove(Sim.below(left.size)).id)
    expect copies(library, wishes) == planned
  }
}
