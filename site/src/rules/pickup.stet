// The pickup list, which says what to take from which shelf.
import ./catalog { Catalog, Volume, VolumeId, WorkId }
import ./choices { Choice, counted }
import ./listings { can_take_now }
import ./planner { Need }
import ./ticks { Ticks }
import ./waits { wait_days }

// Whether the volume at this position has a wanted work that none of the others has.
spec fn is_essential(volumes: [Volume], position: Int, wanted: [WorkId]) -> Bool {
  any work in wanted {
    every i, volume in volumes { volume.edition.works.has(work) == (i == position) }
  }
}

spec fn is_covered(volumes: [Volume], work: WorkId) -> Bool {
  any volume in volumes { volume.edition.works.has(work) }
}

spec fn never_doubles_back(volumes: [Volume]) -> Bool {
  every later in 0..volumes.size {
    every earlier in 0..later { place_of(volumes[earlier]) <= place_of(volumes[later]) }
  }
}

spec fn place_of(volume: Volume) -> (Int, Int) { (Int(volume.branch), Int(volume.edition.shelf)) }

// Returns the volumes to leave with, in the order that a reader would pass them. `bag` has the ones
// that they've already taken, which stay on the list and count as covering their works.
pub fn pickup_list(
  catalog: Catalog,
  ticks: Ticks,
  wanted: [WorkId],
  bag: [VolumeId],
  choices: [Choice] = [],
) -> List<Volume> {
  // It never asks for a second volume to supply a work that's already covered.
  claim every i, volume in result { bag.has(volume.id) or is_essential(result, i, wanted) }

  // No volume is listed twice, even if it's in the bag.
  claim result.all_distinct(volume => volume.id)

  // Nobody has to go back to a branch or a shelf.
  claim never_doubles_back(result)

  // Nobody is sent for a volume that isn't there, or that they didn't agree to.
  claim every volume in result {
    catalog.volumes.has(volume) and (bag.has(volume.id) or can_take_now(volume, ticks))
  }

  // Nobody goes home without a wanted work that they could have had.
  claim every work in wanted {
    every volume in catalog.volumes {
      if volume.edition.works.has(work) and can_take_now(volume, ticks) { is_covered(result, work) }
    }
  }

  // What the reader has taken stays on the list, so the first claim counts it as cover.
  claim every volume in catalog.volumes {
    if bag.has(volume.id) { result.has(volume) }
  }

  at_hand = catalog.volumes.filter(volume => {
    bag.has(volume.id) or (ticks.accepts(volume) and wait_days(volume) == 0)
  })

  chosen = counted(catalog, ticks, wanted, choices)
    .flat_map(choice => at_hand.filter(volume => volume.id == choice.volume))

  trips = ways_to_keep(chosen, at_hand, wanted, bag).map(way => shortlist(way, wanted, bag))
  best = trips.min_by(trip => planner.cost(trip)) else panic("there's always a way")
  without_spares(best.sorted_by(walking_order), wanted, bag)
}

// A chosen copy is spare unless it's the only source of some wanted work. So this returns the ways
// to narrow what's at hand until each one is, and any trip that's planned from those needs them
// all. If there's no way to keep a copy along with the later ones, it's set aside.
fn ways_to_keep(
  chosen: [Volume],
  at_hand: [Volume],
  wanted: [WorkId],
  bag: [VolumeId],
) -> List<List<Volume>> {
  var ways: List<List<Volume>> = [at_hand.list()]
  for volume in reverse chosen {
    narrowed = ways.flat_map(way => ways_to_need(volume, way, wanted, bag))

    // The ways only differ where omnibuses overlap, so there are few without the repeats.
    if not narrowed.is_empty() { ways = Set.of(narrowed).keys() }
  }

  ways
}

// Returns a way for each wanted work that could be left to the chosen copy alone, without losing
// another work or anything in the bag.
fn ways_to_need(
  chosen: Volume,
  way: [Volume],
  wanted: [WorkId],
  bag: [VolumeId],
) -> List<List<Volume>> {
  own_works = chosen.edition.works.filter(work => wanted.has(work))
  narrowed = own_works.map(work => way.filter(volume => {
    volume == chosen
      or (not volume.contains(work) and (bag.has(volume.id) or adds_to(volume, chosen, wanted)))
  }))

  narrowed.filter(kept => {
    kept.has(chosen)
      and way.all(volume => not bag.has(volume.id) or kept.has(volume))
      and loses_no_work(kept, way, wanted)
  })
}

fn adds_to(volume: Volume, chosen: Volume, wanted: [WorkId]) -> Bool {
  volume.edition.works.any(work => wanted.has(work) and not chosen.contains(work))
}

fn loses_no_work(kept: [Volume], at_hand: [Volume], wanted: [WorkId]) -> Bool {
  obtainable = wanted.filter(work => at_hand.any(volume => volume.contains(work)))
  obtainable.all(work => kept.any(volume => volume.contains(work)))
}

fn walking_order(volume: Volume) -> (Int, Int, Text, Text) {
  (Int(volume.branch), Int(volume.edition.shelf), volume.edition.shelf_mark, volume.edition.title)
}

// Keeps what's in the bag and what the planner proposes, as long as no wanted work is lost by that.
fn shortlist(at_hand: [Volume], wanted: [WorkId], bag: [VolumeId]) -> List<Volume> {
  claim every work in wanted {
    if is_covered(at_hand, work) { is_covered(result, work) }
  }

  claim if at_hand.all_distinct(volume => volume.id) { result.all_distinct(volume => volume.id) }
  claim every volume in result { at_hand.has(volume) }
  claim every volume in at_hand {
    if bag.has(volume.id) { result.has(volume) }
  }

  proposal = plan_around_bag(at_hand, wanted, bag)
  kept = at_hand.filter(volume => bag.has(volume.id) or proposal.has(volume))
  if loses_no_work(kept, at_hand, wanted) { kept } else { at_hand.list() }
}

fn plan_around_bag(at_hand: [Volume], wanted: [WorkId], bag: [VolumeId]) -> List<Volume> {
  taken = at_hand.filter(volume => bag.has(volume.id))

  // The catalog's order keeps the books of a series together, which the planner needs to be quick.
  works = Set.of(at_hand.flat_map(volume => volume.edition.works)).keys()
  needed = works.filter(work => wanted.has(work) and not taken.any(volume => volume.contains(work)))
  planner.propose(at_hand, needed.map(work => Need { work }), taken.map(volume => volume.branch))
}

fn without_spares(volumes: [Volume], wanted: [WorkId], bag: [VolumeId]) -> List<Volume> {
  claim every i, volume in result { bag.has(volume.id) or is_essential(result, i, wanted) }
  claim every work in wanted {
    if is_covered(volumes, work) { is_covered(result, work) }
  }

  claim if volumes.all_distinct(volume => volume.id) { result.all_distinct(volume => volume.id) }
  claim if never_doubles_back(volumes) { never_doubles_back(result) }
  claim every volume in result { volumes.has(volume) }
  claim every volume in volumes {
    if bag.has(volume.id) { result.has(volume) }
  }

  var kept = volumes.list(), position = 0
  while position < kept.size {
    // One pass is enough, since dropping a volume can't make an essential one spare.
    invariant every i in 0..position { bag.has(kept[i].id) or is_essential(kept, i, wanted) }

    if bag.has(kept[position].id) or is_only_source(kept, position, wanted) {
      position += 1
    } else {
      kept.remove(position)
    }
  }

  kept
}

fn is_only_source(volumes: [Volume], position: Int, wanted: [WorkId]) -> Bool {
  require 0 <= position < volumes.size
  claim result == is_essential(volumes, position, wanted)

  wanted.any(work => {
    volumes.find_where(volume => volume.contains(work)) == position
      and volumes.find_last_where(volume => volume.contains(work)) == position
  })
}

// One line of the list, with the wanted works that its volume is there to supply.
pub data Pick { volume: Volume, supplies: List<WorkId>, is_in_bag: Bool, is_chosen: Bool }

// Returns the lines that the pickup screen draws.
pub fn picks(
  catalog: Catalog,
  ticks: Ticks,
  wanted: [WorkId],
  bag: [VolumeId],
  choices: [Choice] = [],
) -> List<Pick> {
  spec listed = pickup_list(catalog, ticks, wanted, bag, choices: choices)
  claim result.map(pick => pick.volume) == listed
  claim every pick in result { pick.is_in_bag == bag.has(pick.volume.id) }
  claim every work in wanted {
    if is_covered(listed, work) {
      any pick in result { pick.supplies.has(work) }
    }
  }

  // Two omnibuses may share a work, but only one of them is listed as supplying it.
  claim every i, pick in result {
    every work in pick.supplies {
      wanted.has(work)
        and pick.volume.edition.works.has(work)
        and every j, other in result { i == j or not other.supplies.has(work) }
    }
  }

  // Nor does one line name a work twice, so adding up the lines counts each work once.
  claim every pick in result { pick.supplies.all_distinct(work => work) }

  // Nobody is sent for a volume that's for nothing.
  claim every pick in result { pick.is_in_bag or not pick.supplies.is_empty() }

  // A work that's in the bag is credited to the bag. So a volume there that supplies nothing can be
  // put back, and marking the bagful as read misses no work.
  claim every pick in result {
    every work in pick.supplies { pick.is_in_bag or not is_bagged(listed, work, bag) }
  }

  volumes = pickup_list(catalog, ticks, wanted, bag, choices: choices)
  counting = counted(catalog, ticks, wanted, choices)
  lines = List.filled_by(volumes.size, i => Pick {
    volume: volumes[i],
    supplies: volumes[i].edition.works.filter(
      work => wanted.has(work) and supplier(volumes, work, bag, counting) == i
    ),
    is_in_bag: bag.has(volumes[i].id),
    is_chosen: counting.any(choice => choice.volume == volumes[i].id),
  })

  // This names the line that supplies each work, which saves the prover a long search.
  prove every work in wanted {
    if is_covered(volumes, work) {
      supplier(volumes, work, bag, counting) is some(i) and lines[i].supplies.has(work)
    }
  }

  lines
}

spec fn is_bagged(volumes: [Volume], work: Str, bag: [VolumeId]) -> Bool {
  any volume in volumes { bag.has(volume.id) and volume.edition.works.has(work) }
}

// A work is credited to a volume in the bag if it can be, then to its chosen copy, and otherwise to
// the fattest one.
pub fn supplier(volumes: [Volume], work: Str, bag: [VolumeId], choices: [Choice]) -> Int? {
  claim every volume in volumes {
    if volume.edition.works.has(work) {
      result is some(i)
        and 0 <= i < volumes.size
        and volumes[i].edition.works.has(work)
        and (bag.has(volumes[i].id) or not bag.has(volume.id))
    }
  }

  volumes.find_max_by(volume => {
    is_chosen = choices.any(choice => choice.work == work and choice.volume == volume.id)
    (volume.contains(work), bag.has(volume.id), is_chosen, volume.edition.works.size)
  })
}
