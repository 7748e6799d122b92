// Which copies to reserve for the works that today's trip leaves waiting.
import text_search { fold }
import ./borrowing
import ./catalog { Branch, Catalog, Volume, VolumeId, WorkId }
import ./choices { Choice }
import ./covering { cover, meets_a_need_alone, works_on_offer }
import ./listings { can_take_now, is_acceptable, is_acceptable_copy, soonest_copy }
import ./planner { Need }
import ./ticks { Ticks }
import ./waits { wait_days }

// All that the plan needs to know about its reader.
pub data Wishes { ticks: Ticks, waiting: List<WorkId>, reserved: List<VolumeId>, days_to_trip: Int }

// A reservation or a suggestion, with the waiting works that are credited to it.
pub data Request { volume: Volume, supplies: List<WorkId>, is_reserved: Bool, is_on_trip: Bool }

// `unsuitable` has the waiting works that are credited to no request.
pub data Outlook { requests: List<Request>, unsuitable: List<WorkId> }

// A copy is in time if it's ready for the next trip, or if no acceptable one would come sooner.
spec fn is_in_time(volume: Volume, work: Str, catalog: Catalog, wishes: Wishes) -> Bool {
  is_soonest = every other in catalog.volumes {
    if is_acceptable_copy(other, work, wishes.ticks) { wait_days(volume) <= wait_days(other) }
  }

  volume.edition.works.has(work) and (wait_days(volume) <= wishes.days_to_trip or is_soonest)
}

// A work is credited to a reservation before a suggestion, and then to the soonest.
spec fn is_preferred(credited: Volume, other: Volume, reserved: [VolumeId]) -> Bool {
  if reserved.has(credited.id) == reserved.has(other.id) {
    wait_days(credited) <= wait_days(other)
  } else {
    reserved.has(credited.id)
  }
}

// The next trip comes first, and goes by branch. Then both parts go by wait, and then by title.
spec fn may_precede(first: Volume, second: Volume, days_to_trip: Int) -> Bool {
  if max(wait_days(first), wait_days(second)) <= days_to_trip and first.branch != second.branch {
    Int(first.branch) < Int(second.branch)
  } else if wait_days(first) != wait_days(second) {
    wait_days(first) < wait_days(second)
  } else {
    fold(first.edition.title) <= fold(second.edition.title)
  }
}

// Returns all that the reservations screen draws.
pub fn outlook(catalog: Catalog, wishes: Wishes) -> Outlook {
  claim result.requests.map(request => request.volume) == copies(catalog, wishes)
  claim every request in result.requests {
    request.is_reserved == wishes.reserved.has(request.volume.id)
      and request.is_on_trip == (wait_days(request.volume) <= wishes.days_to_trip)
  }

  // A waiting work is credited to just one copy, which is in time for it.
  claim every i, request in result.requests {
    every work in request.supplies {
      wishes.waiting.has(work)
        and is_in_time(request.volume, work, catalog, wishes)
        and every j, other in result.requests { i == j or not other.supplies.has(work) }
    }
  }

  claim every request in result.requests { request.supplies.all_distinct(work => work) }

  claim every request in result.requests {
    every work in request.supplies {
      every other in result.requests {
        if is_in_time(other.volume, work, catalog, wishes) {
          is_preferred(request.volume, other.volume, wishes.reserved)
        }
      }
    }
  }

  // No waiting work drops out of sight, and none is wrongly said to have no acceptable copy.
  claim every work: WorkId {
    result.unsuitable.has(work)
      == (wishes.waiting.has(work)
        and every request in result.requests { not request.supplies.has(work) })
  }

  claim every work in result.unsuitable {
    every volume in catalog.volumes {
      if volume.edition.works.has(work) {
        not is_acceptable(volume, wishes.ticks) and not wishes.reserved.has(volume.id)
      }
    }
  }

  // Nobody is told to reserve a copy that's for nothing.
  claim every request in result.requests { request.is_reserved or not request.supplies.is_empty() }

  volumes = copies(catalog, wishes)
  prove every volume in volumes { volume.edition.works.all_distinct(work => work) }
  requests = List.filled_by(volumes.size, i => Request {
    volume: volumes[i],
    supplies: volumes[i].edition.works.filter(
      work => wishes.waiting.has(work) and supplier_in_time(volumes, work, catalog, wishes) == i
    ),
    is_reserved: wishes.reserved.has(volumes[i].id),
    is_on_trip: wait_days(volumes[i]) <= wishes.days_to_trip,
  })

  // This names the request that supplies each work, which the prover doesn't find by itself.
  prove every work in wishes.waiting {
    every volume in volumes {
      if is_in_time(volume, work, catalog, wishes) {
        supplier_in_time(volumes, work, catalog, wishes) is some(i)
          and requests[i].supplies.has(work)
      }
    }
  }

  unsuitable =
    wishes.waiting.filter(work => not requests.any(request => request.supplies.has(work)))
  Outlook { requests, unsuitable }
}

// Unlike credits.stet, this goes by waits, so a copy that contains the work may not supply it.
fn supplier_in_time(volumes: [Volume], work: Str, catalog: Catalog, wishes: Wishes) -> Int? {
  claim if result is some(i) {
    0 <= i < volumes.size and is_in_time(volumes[i], work, catalog, wishes)
  }

  claim every other in volumes {
    if is_in_time(other, work, catalog, wishes) {
      result is some(i) and is_preferred(volumes[i], other, wishes.reserved)
    }
  }

  need = need_for(work, catalog, wishes)
  best = try volumes.find_min_by(
    volume => (not need.is_met_by(volume), not wishes.reserved.has(volume.id), wait_days(volume))
  )

  if need.is_met_by(volumes[best]) { best } else { none }
}

// Returns how much later the work comes in this volume than in the soonest acceptable one, if it
// does.
pub fn days_late(volume: Volume, work: Str, catalog: Catalog, ticks: Ticks) -> Int? {
  claim if result is some(days) {
    days > 0 and any other in catalog.volumes {
      is_acceptable_copy(other, work, ticks) and wait_days(volume) - wait_days(other) == days
    }
  }

  claim every other in catalog.volumes {
    if is_acceptable_copy(other, work, ticks) {
      wait_days(volume) - wait_days(other) <= (result else 0)
    }
  }

  days = wait_days(volume) - wait_days(try soonest_copy(work, catalog.volumes, ticks))
  if days > 0 { days } else { none }
}

// Returns the reservations and the suggestions, in the order that they're listed.
fn copies(catalog: Catalog, wishes: Wishes) -> List<Volume> {
  // Every waiting work that has an acceptable copy gets one in time.
  claim every work in wishes.waiting {
    every volume in catalog.volumes {
      if is_acceptable_copy(volume, work, wishes.ticks) {
        any listed in result { is_in_time(listed, work, catalog, wishes) }
      }
    }
  }

  // No suggestion is spare. Each is the only copy that's in time for some waiting work.
  claim every volume in result {
    wishes.reserved.has(volume.id) or any work in wishes.waiting {
      every other in result {
        is_in_time(other, work, catalog, wishes) == (other == volume)
      }
    }
  }

  // Every reservation is listed, and no other copy that the reader didn't agree to.
  claim every volume in catalog.volumes {
    if wishes.reserved.has(volume.id) { result.has(volume) }
  }

  claim every volume in result {
    catalog.volumes.has(volume)
      and (wishes.reserved.has(volume.id) or is_acceptable(volume, wishes.ticks))
  }

  claim result.all_distinct(volume => volume.id)
  claim every i in 1..result.size { may_precede(result[i - 1], result[i], wishes.days_to_trip) }

  offered =
    catalog.volumes.filter(volume => wishes.reserved.has(volume.id) or wishes.ticks.accepts(volume))
  needs = needs_met_by(offered, catalog, wishes)
  visited = offered
    .filter(volume => wishes.reserved.has(volume.id) and wait_days(volume) <= wishes.days_to_trip)
    .map(volume => volume.branch)
  kept = cover(offered, needs, wishes.reserved, visited, days_to_trip: wishes.days_to_trip)

  // The soonest acceptable copy of a work is always in time for it.
  prove every work in wishes.waiting {
    every volume in catalog.volumes {
      if is_acceptable_copy(volume, work, wishes.ticks) {
        soonest_copy(work, catalog.volumes, wishes.ticks) is some(soonest)
          and offered.has(soonest)
          and is_in_time(soonest, work, catalog, wishes)
      }
    }
  }

  ordered = in_listing_order(kept, wishes.days_to_trip)
  prove every volume in ordered { kept.has(volume) }
  prove every volume in ordered {
    wishes.reserved.has(volume.id) or meets_a_need_alone(volume, ordered, needs)
  }

  ordered
}

// Nobody is told to queue for a copy that's in their hands, or that they could take today.
pub proof fn suggestions_are_out_of_reach(
  catalog: Catalog,
  wishes: Wishes,
  wanted: [WorkId],
  bag: [VolumeId],
  home: [VolumeId],
  choices: [Choice],
  suggested: Volume,
) {
  require wishes.waiting
    == borrowing.plan(catalog, wishes.ticks, wanted, bag, home, choices: choices).waiting
  require copies(catalog, wishes).has(suggested) and not wishes.reserved.has(suggested.id)
  claim not bag.has(suggested.id) and not home.has(suggested.id)
  claim not can_take_now(suggested, wishes.ticks)
}

// Ties stay in the catalog's order, so reserving a copy doesn't move it.
fn in_listing_order(volumes: [Volume], days_to_trip: Int) -> List<Volume> {
  claim every volume: Volume { result.has(volume) == volumes.has(volume) }
  claim if volumes.all_distinct(volume => volume.id) { result.all_distinct(volume => volume.id) }
  claim every i in 1..result.size { may_precede(result[i - 1], result[i], days_to_trip) }

  volumes.sorted_by(volume => {
    stop = if wait_days(volume) <= days_to_trip { Int(volume.branch) } else { Branch.all.size }
    (stop, wait_days(volume), fold(volume.edition.title))
  })
}

fn need_for(work: Str, catalog: Catalog, wishes: Wishes) -> Need {
  claim every volume: Volume {
    result.is_met_by(volume) == is_in_time(volume, work, catalog, wishes)
  }

  // With no acceptable copy to beat it, a reservation is in time however long it takes.
  shortest = soonest_copy(work, catalog.volumes, wishes.ticks).map(wait_days)
  Need { work, days: shortest.map(days => max(wishes.days_to_trip, days)) }
}

// Returns a need for each waiting work that one of these volumes is in time for.
fn needs_met_by(offered: [Volume], catalog: Catalog, wishes: Wishes) -> List<Need> {
  claim planner.covers(offered, result)
  claim every need in result {
    wishes.waiting.has(need.work) and every volume: Volume {
      need.is_met_by(volume) == is_in_time(volume, need.work, catalog, wishes)
    }
  }

  claim every work in wishes.waiting {
    every volume in offered {
      if is_in_time(volume, work, catalog, wishes) { result.has(need_for(work, catalog, wishes)) }
    }
  }

  needs = works_on_offer(offered, wishes.waiting).map(work => need_for(work, catalog, wishes))
  needs.filter(need => offered.any(volume => need.is_met_by(volume)))
}
