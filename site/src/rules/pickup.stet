// The pickup list, which says what to take from which shelf. It's for the works that are `sought`,
// which are the wanted ones that aren't at home.
import ./catalog { Catalog, Volume, VolumeId, WorkId }
import ./choices { Choice, chosen_copies }
import ./listings { can_take_now, is_takeable }
import ./narrowing {
  is_allowed, is_complete, is_covered, keeps_more, keeps_the_most, loses_no_work, ways_to_keep,
}
import ./planner { Need }
import ./ticks { Ticks }

// Whether the volume at this position has a sought work that none of the others has.
spec fn is_essential(volumes: [Volume], position: Int, sought: [WorkId]) -> Bool {
  any work in sought {
    every i, volume in volumes { volume.edition.works.has(work) == (i == position) }
  }
}

spec fn never_doubles_back(volumes: [Volume]) -> Bool {
  every later in 0..volumes.size {
    every earlier in 0..later { place_of(volumes[earlier]) <= place_of(volumes[later]) }
  }
}

spec fn place_of(volume: Volume) -> (Int, Int) { (Int(volume.branch), Int(volume.edition.shelf)) }

// Returns the volumes to leave with, in the order that a reader would pass them. `bag` has the ones
// that they've already taken, which stay on the list and count as covering their works.
pub fn pickup_list(
  catalog: Catalog,
  ticks: Ticks,
  sought: [WorkId],
  bag: [VolumeId],
  choices: [Choice] = [],
) -> List<Volume> {
  // It never asks for a second volume to supply a work that's already covered.
  claim every i, volume in result { bag.has(volume.id) or is_essential(result, i, sought) }

  // No volume is listed twice, even if it's in the bag.
  claim result.all_distinct(volume => volume.id)

  // Nobody has to go back to a branch or a shelf.
  claim never_doubles_back(result)

  // Nobody is sent for a volume that isn't there, or that they didn't agree to.
  claim every volume in result {
    catalog.volumes.has(volume) and (bag.has(volume.id) or can_take_now(volume, ticks))
  }

  // Nobody goes home without a sought work that they could have had.
  claim every work in sought {
    every volume in catalog.volumes {
      if volume.edition.works.has(work) and can_take_now(volume, ticks) { is_covered(result, work) }
    }
  }

  // What the reader has taken stays on the list, so the first claim counts it as cover.
  claim every volume in catalog.volumes {
    if bag.has(volume.id) { result.has(volume) }
  }

  // A chosen copy is only left out if it has to be.
  spec within_reach =
    catalog.volumes.filter(volume => bag.has(volume.id) or can_take_now(volume, ticks))
  spec asked_for = chosen_copies(catalog, ticks, sought, choices)
  claim every other: List<Volume> {
    if is_allowed(other, within_reach, sought, bag) {
      not keeps_more(other, result, asked_for, sought)
    }
  }

  at_hand = catalog.volumes.filter(volume => bag.has(volume.id) or is_takeable(volume, ticks))
  prove at_hand == within_reach
  best_trip(chosen_copies(catalog, ticks, sought, choices), at_hand, sought, bag)
}

fn best_trip(
  chosen: [Volume],
  at_hand: [Volume],
  sought: [WorkId],
  bag: [VolumeId],
) -> List<Volume> {
  claim every i, volume in result { bag.has(volume.id) or is_essential(result, i, sought) }
  claim if at_hand.all_distinct(volume => volume.id) { result.all_distinct(volume => volume.id) }
  claim never_doubles_back(result) and is_complete(result, at_hand, sought, bag)
  claim every other: List<Volume> {
    if is_allowed(other, at_hand, sought, bag) { not keeps_more(other, result, chosen, sought) }
  }

  ways = ways_to_keep(chosen, at_hand, sought, bag)
  trips = ways.map(way => trip_from(way, sought, bag))
  best = trips.find_min_by(trip => planner.cost(trip)) else panic("there's always a way")
  proof keeps_the_most(trips[best], ways, best, chosen, at_hand, sought, bag)
  trips[best]
}

fn trip_from(way: [Volume], sought: [WorkId], bag: [VolumeId]) -> List<Volume> {
  claim every i, volume in result { bag.has(volume.id) or is_essential(result, i, sought) }
  claim if way.all_distinct(volume => volume.id) { result.all_distinct(volume => volume.id) }
  claim never_doubles_back(result) and is_complete(result, way, sought, bag)

  without_spares(shortlist(way, sought, bag).sorted_by(walking_order), sought, bag)
}

fn walking_order(volume: Volume) -> (Int, Int, Text, Text) {
  (Int(volume.branch), Int(volume.edition.shelf), volume.edition.shelf_mark, volume.edition.title)
}

// Keeps what's in the bag and what the planner proposes, as long as no sought work is lost by that.
fn shortlist(at_hand: [Volume], sought: [WorkId], bag: [VolumeId]) -> List<Volume> {
  claim every work in sought {
    if is_covered(at_hand, work) { is_covered(result, work) }
  }

  claim if at_hand.all_distinct(volume => volume.id) { result.all_distinct(volume => volume.id) }
  claim every volume in result { at_hand.has(volume) }
  claim every volume in at_hand {
    if bag.has(volume.id) { result.has(volume) }
  }

  proposal = plan_around_bag(at_hand, sought, bag)
  kept = at_hand.filter(volume => bag.has(volume.id) or proposal.has(volume))
  if loses_no_work(kept, at_hand, sought) { kept } else { at_hand.list() }
}

fn plan_around_bag(at_hand: [Volume], sought: [WorkId], bag: [VolumeId]) -> List<Volume> {
  taken = at_hand.filter(volume => bag.has(volume.id))

  // The catalog's order keeps the books of a series together, which the planner needs to be quick.
  works = Set.of(at_hand.flat_map(volume => volume.edition.works)).keys()
  needed = works.filter(work => sought.has(work) and not taken.any(volume => volume.contains(work)))
  planner.propose(at_hand, needed.map(work => Need { work }), taken.map(volume => volume.branch))
}

fn without_spares(volumes: [Volume], sought: [WorkId], bag: [VolumeId]) -> List<Volume> {
  claim every i, volume in result { bag.has(volume.id) or is_essential(result, i, sought) }
  claim every work in sought {
    if is_covered(volumes, work) { is_covered(result, work) }
  }

  claim if volumes.all_distinct(volume => volume.id) { result.all_distinct(volume => volume.id) }
  claim if never_doubles_back(volumes) { never_doubles_back(result) }
  claim every volume in result { volumes.has(volume) }
  claim every volume in volumes {
    if bag.has(volume.id) { result.has(volume) }
  }

  var kept = volumes.list(), position = 0
  while position < kept.size {
    // One pass is enough, since dropping a volume can't make an essential one spare.
    invariant every i in 0..position { bag.has(kept[i].id) or is_essential(kept, i, sought) }

    if bag.has(kept[position].id) or is_only_source(kept, position, sought) {
      position += 1
    } else {
      kept.remove(position)
    }
  }

  kept
}

fn is_only_source(volumes: [Volume], position: Int, sought: [WorkId]) -> Bool {
  require 0 <= position < volumes.size
  claim result == is_essential(volumes, position, sought)

  sought.any(work => {
    volumes.find_where(volume => volume.contains(work)) == position
      and volumes.find_last_where(volume => volume.contains(work)) == position
  })
}
