// The pickup list, which says what to take from which shelf. It's for the works that are `sought`,
// which are the wanted ones that aren't at home.
import ./catalog { Catalog, Volume, VolumeId, WorkId }
import ./choices { Choice, chosen_copies }
import ./covering { cover, works_on_offer }
import ./listings { can_take_now, is_takeable }
import ./narrowing {
  is_allowed, is_complete, is_covered, is_essential, keeps_more, keeps_the_most, ways_to_keep,
}
import ./planner { Need }
import ./ticks { Ticks }

spec fn never_doubles_back(volumes: [Volume]) -> Bool {
  every later in 0..volumes.size {
    every earlier in 0..later { place_of(volumes[earlier]) <= place_of(volumes[later]) }
  }
}

spec fn place_of(volume: Volume) -> (Int, Int) { (Int(volume.branch), Int(volume.edition.shelf)) }

// Returns the volumes to leave with, in the order that a reader would pass them. `bag` has the ones
// that they've already taken, which stay on the list and count as covering their works.
pub fn pickup_list(
  catalog: Catalog,
  ticks: Ticks,
  sought: [WorkId],
  bag: [VolumeId],
  choices: [Choice] = [],
) -> List<Volume> {
  // It never asks for a second volume to supply a work that's already covered.
  claim every volume in result { bag.has(volume.id) or is_essential(volume, result, sought) }

  // No volume is listed twice, even if it's in the bag.
  claim result.all_distinct(volume => volume.id)

  // Nobody has to go back to a branch or a shelf.
  claim never_doubles_back(result)

  // Nobody is sent for a volume that isn't there, or that they didn't agree to.
  claim every volume in result {
    catalog.volumes.has(volume) and (bag.has(volume.id) or can_take_now(volume, ticks))
  }

  // Nobody goes home without a sought work that they could have had.
  claim every work in sought {
    every volume in catalog.volumes {
      if volume.edition.works.has(work) and can_take_now(volume, ticks) { is_covered(result, work) }
    }
  }

  // What the reader has taken stays on the list, so the first claim counts it as cover.
  claim every volume in catalog.volumes {
    if bag.has(volume.id) { result.has(volume) }
  }

  // A chosen copy is only left out if it has to be.
  spec within_reach =
    catalog.volumes.filter(volume => bag.has(volume.id) or can_take_now(volume, ticks))
  spec asked_for = chosen_copies(catalog, ticks, sought, choices)
  claim every other: List<Volume> {
    if is_allowed(other, within_reach, sought, bag) {
      not keeps_more(other, result, asked_for, sought)
    }
  }

  at_hand = catalog.volumes.filter(volume => bag.has(volume.id) or is_takeable(volume, ticks))
  prove at_hand == within_reach
  best_trip(chosen_copies(catalog, ticks, sought, choices), at_hand, sought, bag)
}

fn best_trip(
  chosen: [Volume],
  at_hand: [Volume],
  sought: [WorkId],
  bag: [VolumeId],
) -> List<Volume> {
  claim every volume in result { bag.has(volume.id) or is_essential(volume, result, sought) }
  claim if at_hand.all_distinct(volume => volume.id) { result.all_distinct(volume => volume.id) }
  claim never_doubles_back(result) and is_complete(result, at_hand, sought, bag)
  claim every other: List<Volume> {
    if is_allowed(other, at_hand, sought, bag) { not keeps_more(other, result, chosen, sought) }
  }

  ways = ways_to_keep(chosen, at_hand, sought, bag)
  trips = ways.map(way => trip_from(way, sought, bag))
  best = trips.find_min_by(trip => planner.cost(trip)) else panic("there's always a way")
  proof keeps_the_most(trips[best], ways, best, chosen, at_hand, sought, bag)
  trips[best]
}

fn trip_from(way: [Volume], sought: [WorkId], bag: [VolumeId]) -> List<Volume> {
  claim every volume in result { bag.has(volume.id) or is_essential(volume, result, sought) }
  claim if way.all_distinct(volume => volume.id) { result.all_distinct(volume => volume.id) }
  claim never_doubles_back(result) and is_complete(result, way, sought, bag)

  // A volume in the bag covers its works whatever the library says of its wait.
  needs = works_on_offer(way, sought).map(work => Need { work, days: none })
  visited = way.filter(volume => bag.has(volume.id)).map(volume => volume.branch)
  cover(way, needs, bag, visited).sorted_by(walking_order)
}

fn walking_order(volume: Volume) -> (Int, Int, Text, Text) {
  (Int(volume.branch), Int(volume.edition.shelf), volume.edition.shelf_mark, volume.edition.title)
}
