// Narrows the volumes at hand, so that a trip which is planned from them has the chosen copies.
import ./catalog { Volume, VolumeId, WorkId }

pub spec fn is_covered(volumes: [Volume], work: WorkId) -> Bool {
  any volume in volumes { volume.edition.works.has(work) }
}

// Whether this volume is among them, and is the only one with some sought work. If not, it's spare.
pub spec fn is_essential(volume: Volume, volumes: [Volume], sought: [WorkId]) -> Bool {
  volumes.has(volume) and any work in sought {
    every other in volumes { other.edition.works.has(work) == (other == volume) }
  }
}

// Whether this is some of what's at hand, with the whole bag and every sought work.
pub spec fn is_complete(
  part: [Volume],
  at_hand: [Volume],
  sought: [WorkId],
  bag: [VolumeId],
) -> Bool {
  (every volume in part { at_hand.has(volume) })
    and (every volume in at_hand {
      if bag.has(volume.id) { part.has(volume) }
    })
    and every work in sought {
      if is_covered(at_hand, work) { is_covered(part, work) }
    }
}

// Whether the brief would allow this trip, however tiring it is.
pub spec fn is_allowed(
  trip: [Volume],
  at_hand: [Volume],
  sought: [WorkId],
  bag: [VolumeId],
) -> Bool {
  is_complete(trip, at_hand, sought, bag)
    and every volume in trip { bag.has(volume.id) or is_essential(volume, trip, sought) }
}

// Whether each chosen copy that's essential to this trip is to the other too, and so is one more.
pub spec fn keeps_more(
  other: [Volume],
  trip: [Volume],
  chosen: [Volume],
  sought: [WorkId],
) -> Bool {
  (every volume in chosen {
    if is_essential(volume, trip, sought) { is_essential(volume, other, sought) }
  })
    and any volume in chosen {
      is_essential(volume, other, sought) and not is_essential(volume, trip, sought)
    }
}

spec fn is_kept(volume: Volume, ways: [List<Volume>], sought: [WorkId]) -> Bool {
  every way in ways { is_essential(volume, way, sought) }
}

spec fn is_only_copy(chosen: Volume, work: Str, volumes: [Volume]) -> Bool {
  volumes.has(chosen)
    and every volume in volumes { volume == chosen or not volume.edition.works.has(work) }
}

spec fn is_within(trip: [Volume], way: [Volume]) -> Bool {
  every volume in trip { way.has(volume) }
}

// If the copies that are kept are essential to a trip, it's still open, and no other chosen copy
// is.
spec fn is_fair_to(
  trip: [Volume],
  chosen: [Volume],
  ways: [List<Volume>],
  sought: [WorkId],
) -> Bool {
  if every volume in chosen {
    if is_kept(volume, ways, sought) { is_essential(volume, trip, sought) }
  } {
    (any way in ways { is_within(trip, way) }) and every volume in chosen {
      if is_essential(volume, trip, sought) { is_kept(volume, ways, sought) }
    }
  } else {
    true
  }
}

// Returns the ways to narrow what's at hand until each chosen copy is essential, so that any trip
// which is planned from one of them keeps them all. A copy is left out if there's no way to keep it
// along with the later ones.
pub fn ways_to_keep(
  chosen: [Volume],
  at_hand: [Volume],
  sought: [WorkId],
  bag: [VolumeId],
) -> List<List<Volume>> {
  claim not result.is_empty()
  claim every way in result { is_complete(way, at_hand, sought, bag) }
  claim if at_hand.all_distinct(volume => volume.id) {
    every way in result { way.all_distinct(volume => volume.id) }
  }

  claim every trip: List<Volume> {
    if is_allowed(trip, at_hand, sought, bag) { is_fair_to(trip, chosen, result, sought) }
  }

  var ways: List<List<Volume>> = [at_hand.list()]
  for at, volume in reverse chosen {
    invariant not ways.is_empty() and every way in ways { is_complete(way, at_hand, sought, bag) }

    invariant every trip: List<Volume> {
      if is_allowed(trip, at_hand, sought, bag) { is_fair_to(trip, chosen[at..], ways, sought) }
    }

    narrowed = ways_to_keep_one(volume, ways, sought, bag)
    spec before = ways
    if not narrowed.is_empty() { ways = narrowed }
    prove every earlier in chosen {
      if is_kept(earlier, before, sought) { is_kept(earlier, ways, sought) }
    }
  }

  ways
}

// Narrows the ways until the chosen copy is essential to each. It's empty if that can't be done.
fn ways_to_keep_one(
  chosen: Volume,
  ways: [List<Volume>],
  sought: [WorkId],
  bag: [VolumeId],
) -> List<List<Volume>> {
  claim is_kept(chosen, result, sought)
  claim every kept in result {
    any way in ways {
      is_complete(kept, way, sought, bag)
        and if way.all_distinct(it => it.id) { kept.all_distinct(it => it.id) }
    }
  }

  claim every trip: List<Volume> {
    every way in ways {
      if is_allowed(trip, way, sought, bag) and is_essential(chosen, trip, sought) {
        any kept in result { is_within(trip, kept) }
      }
    }
  }

  // The ways only differ where omnibuses overlap, so there are few without the repeats.
  narrowed = ways.flat_map(way => ways_within(way, chosen, sought, bag))
  distinct = Set.of(narrowed).keys()
  prove every kept in narrowed { distinct.has(kept) }
  distinct
}

// Returns a way for each sought work that could be left to the chosen copy alone.
fn ways_within(
  way: [Volume],
  chosen: Volume,
  sought: [WorkId],
  bag: [VolumeId],
) -> List<List<Volume>> {
  claim every kept in result {
    is_essential(chosen, kept, sought)
      and is_complete(kept, way, sought, bag)
      and if way.all_distinct(it => it.id) { kept.all_distinct(it => it.id) }
  }

  claim every trip: List<Volume> {
    if is_allowed(trip, way, sought, bag) and is_essential(chosen, trip, sought) {
      any kept in result { is_within(trip, kept) }
    }
  }

  var found = List<List<Volume>>()
  for at, work in chosen.edition.works {
    invariant every trip: List<Volume> {
      every seen in chosen.edition.works[..at] {
        if sought.has(seen)
            and is_allowed(trip, way, sought, bag)
            and is_only_copy(chosen, seen, trip) {
          any kept in found { is_within(trip, kept) }
        }
      }
    }

    if sought.has(work) and leave_to(chosen, work, way, sought, bag) is some(kept) {
      found.push(kept)
    }
  }

  found
}

// Drops the work's other copies, and any that the chosen one makes useless. Returns none if that
// would lose another work, or something in the bag.
fn leave_to(
  chosen: Volume,
  work: Str,
  way: [Volume],
  sought: [WorkId],
  bag: [VolumeId],
) -> List<Volume>? {
  claim if result is some(kept) {
    is_complete(kept, way, sought, bag)
      and is_only_copy(chosen, work, kept)
      and if way.all_distinct(it => it.id) { kept.all_distinct(it => it.id) }
  }

  claim every trip: List<Volume> {
    if is_allowed(trip, way, sought, bag) and is_only_copy(chosen, work, trip) {
      result is some(kept) and is_within(trip, kept)
    }
  }

  kept = way.filter(volume => {
    volume == chosen
      or (not volume.contains(work) and (bag.has(volume.id) or adds_to(volume, chosen, sought)))
  })

  has_whole_bag = way.all(volume => not bag.has(volume.id) or kept.has(volume))
  if kept.has(chosen) and has_whole_bag and loses_no_work(kept, way, sought) { kept } else { none }
}

fn adds_to(volume: Volume, chosen: Volume, sought: [WorkId]) -> Bool {
  volume.edition.works.any(work => sought.has(work) and not chosen.contains(work))
}

fn loses_no_work(kept: [Volume], at_hand: [Volume], sought: [WorkId]) -> Bool {
  claim result == every work in sought {
    if is_covered(at_hand, work) { is_covered(kept, work) }
  }

  obtainable = sought.filter(work => at_hand.any(volume => volume.contains(work)))
  obtainable.all(work => kept.any(volume => volume.contains(work)))
}

// No allowed trip keeps more of the choices than one that's planned from any of the ways.
pub proof fn keeps_the_most(
  trip: [Volume],
  ways: [List<Volume>],
  at: Int,
  chosen: [Volume],
  at_hand: [Volume],
  sought: [WorkId],
  bag: [VolumeId],
) {
  require 0 <= at < ways.size and is_complete(trip, ways[at], sought, bag)
  require every other: List<Volume> {
    if is_allowed(other, at_hand, sought, bag) { is_fair_to(other, chosen, ways, sought) }
  }

  claim every other: List<Volume> {
    if is_allowed(other, at_hand, sought, bag) { not keeps_more(other, trip, chosen, sought) }
  }
}
