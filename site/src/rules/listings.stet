// The catalog as a reader sees it, with one listing for each work and the shortest waits first.
import ./catalog { Catalog, Volume, Work, WorkId }
import ./ticks { Tick, Ticks }
import ./waits { wait_days }

pub data Listing {
  work: Work,
  // These are all the volumes that contain the work, acceptable or not.
  volumes: List<Volume>,
  // This is the acceptable volume that the reader could have soonest.
  best: Volume?,
}

pub table Availability | label: Str {
  now                  | "Available now"
  week                 | "Within a week"
  month                | "Within a month"
  later                | "A longer wait"
  unsuitable           | "No copy fits your ticks"
}

table availability_after(days: Int) -> Availability {
  0      => :now
  1..=7  => :week
  8..=30 => :month
  else   => :later
}

pub fn Listing.wait(self) -> Int? {
  claim (result is none) == (@best is none)

  wait_days(try @best)
}

pub fn Listing.availability(self) -> Availability {
  // Each heading is true of the works under it.
  claim match result {
    :now => @wait() == 0
    :week => @wait() is some(days) and 1 <= days <= 7
    :month => @wait() is some(days) and 7 < days <= 30
    :later => @wait() is some(days) and days > 30
    :unsuitable => @best is none
  }

  availability_after(@wait() else return :unsuitable)
}

// These two say what the brief asks for, without using any of the code that they judge.
pub spec fn is_acceptable(volume: Volume, ticks: Ticks) -> Bool {
  ticks.formats.has(volume.edition.format)
    and ticks.languages.has(volume.edition.language)
    and ticks.branches.has(volume.branch)
}

pub spec fn can_take_now(volume: Volume, ticks: Ticks) -> Bool {
  is_acceptable(volume, ticks) and volume.whereabouts == :on_shelf and volume.reservations == 0
}

// The catalog's count, the pickup list and the choices all go by this.
pub fn is_takeable(volume: Volume, ticks: Ticks) -> Bool {
  claim result == can_take_now(volume, ticks)

  ticks.accepts(volume) and wait_days(volume) == 0
}

pub spec fn is_acceptable_copy(volume: Volume, work: Str, ticks: Ticks) -> Bool {
  volume.edition.works.has(work) and is_acceptable(volume, ticks)
}

// Returns the acceptable copy of the work with the shortest wait, among these volumes.
pub fn soonest_copy(work: Str, volumes: [Volume], ticks: Ticks) -> Volume? {
  claim if result is some(soonest) {
    volumes.has(soonest) and is_acceptable_copy(soonest, work, ticks)
  }

  claim every volume in volumes {
    if is_acceptable_copy(volume, work, ticks) {
      result is some(soonest) and wait_days(soonest) <= wait_days(volume)
    }
  }

  acceptable = volumes.filter(volume => volume.contains(work) and ticks.accepts(volume))

  // Between equal waits, the thinner volume is less to carry.
  acceptable.min_by(volume => (wait_days(volume), volume.edition.works.size))
}

// A work is available now if, and only if, some volume that contains it can be taken now.
spec fn is_available_now(work: Work, catalog: Catalog, ticks: Ticks) -> Bool {
  any volume in catalog.volumes {
    volume.edition.works.has(work.id) and can_take_now(volume, ticks)
  }
}

spec fn is_marked_truly(listing: Listing, catalog: Catalog, ticks: Ticks) -> Bool {
  (listing.availability() == :now) == is_available_now(listing.work, catalog, ticks)
}

// The volume on offer is an acceptable one that contains the work, and no other comes sooner.
spec fn offers_soonest(listing: Listing, catalog: Catalog, ticks: Ticks) -> Bool {
  is_fit = if listing.best is some(best) {
    catalog.volumes.has(best)
      and best.edition.works.has(listing.work.id)
      and is_acceptable(best, ticks)
      and listing.wait() == wait_days(best)
  } else {
    true
  }

  is_fit and every volume in catalog.volumes {
    if volume.edition.works.has(listing.work.id) and is_acceptable(volume, ticks) {
      listing.wait() is some(days) and days <= wait_days(volume)
    }
  }
}

// The listing has every copy that contains its work, once each, and no other.
spec fn has_every_copy(listing: Listing, catalog: Catalog) -> Bool {
  listing.volumes == catalog.volumes.filter(volume => volume.edition.works.has(listing.work.id))
}

pub fn list_work(catalog: Catalog, ticks: Ticks, work: Work) -> Listing {
  claim result.work == work and has_every_copy(result, catalog)
  claim is_marked_truly(result, catalog, ticks) and offers_soonest(result, catalog, ticks)

  volumes = catalog.volumes.filter(volume => volume.contains(work.id))
  best = soonest_copy(work.id, volumes, ticks)
  Listing { work, volumes, best }
}

// Shorter waits come first, and works with no acceptable volume come last.
pub spec fn is_in_order_of_wait(listings: [Listing]) -> Bool {
  every later in 0..listings.size {
    every earlier in 0..later {
      if listings[later].wait() is some(days) {
        listings[earlier].wait() is some(before) and before <= days
      }
    }
  }
}

// The catalog is drawn a heading at a time, and that can't move a work ahead of an earlier one.
pub proof fn headings_keep_the_order(listings: [Listing], earlier: Int, later: Int) {
  require is_in_order_of_wait(listings) and 0 <= earlier < later < listings.size
  claim Int(listings[earlier].availability()) <= Int(listings[later].availability())
}

// Works with equal waits stay in the catalog's order.
pub fn list_works(catalog: Catalog, ticks: Ticks) -> List<Listing> {
  // Each work appears once, however many editions contain it.
  claim is_permutation(result.map(listing => listing.work), catalog.works)
  claim every later in 0..result.size {
    every earlier in 0..later { result[earlier].work.id != result[later].work.id }
  }

  claim every listing in result { has_every_copy(listing, catalog) }
  claim every listing in result {
    is_marked_truly(listing, catalog, ticks) and offers_soonest(listing, catalog, ticks)
  }

  claim is_in_order_of_wait(result)

  listings = catalog.works.map(work => list_work(catalog, ticks, work))
  listings.sorted_by(listing => (listing.best is none, listing.wait() else 0))
}

spec fn can_read(volume: Volume, ticks: Ticks) -> Bool {
  ticks.languages.has(volume.edition.language)
}

spec fn is_worth_a_hint(volume: Volume, listing: Listing, ticks: Ticks) -> Bool {
  best = listing.best else return true
  can_read(volume, ticks) and wait_days(volume) < wait_days(best)
}

// Returns a volume that would shorten the wait, if the reader would settle for it. Few people can
// settle for another language, so that's only suggested when nothing else would do.
pub fn Listing.sooner_volume(self, ticks: Ticks) -> Volume? {
  claim if result is some(hinted) {
    @volumes.has(hinted) and is_worth_a_hint(hinted, self, ticks)
  }

  // There's a hint whenever one would help. It's for the soonest copy in a ticked language, or if
  // there's none of those, the soonest of all.
  claim every volume in @volumes {
    if is_worth_a_hint(volume, self, ticks) {
      result is some(hinted)
        and if can_read(hinted, ticks) == can_read(volume, ticks) {
          wait_days(hinted) <= wait_days(volume)
        } else {
          can_read(hinted, ticks)
        }
    }
  }

  sooner = @volumes.filter(volume => {
    days = @wait() else return true
    wait_days(volume) < days and ticks.languages.has(volume.edition.language)
  })

  sooner.min_by(volume => {
    is_foreign = not ticks.languages.has(volume.edition.language)
    (is_foreign, wait_days(volume), ticks.missing_for(volume).size)
  })
}

// A hint always names a box, and ticking the ones that it names gives just the wait that it
// promised.
pub proof fn hints_come_true(
  catalog: Catalog,
  work: Work,
  ticks: Ticks,
  hinted: Volume,
  wider: Ticks,
) {
  require list_work(catalog, ticks, work).sooner_volume(ticks) == hinted
  require every tick: Tick {
    wider.has(tick) == (ticks.has(tick) or ticks.missing_for(hinted).has(tick))
  }

  claim not ticks.missing_for(hinted).is_empty()
  claim list_work(catalog, wider, work).wait() == wait_days(hinted)
  claim is_available_now(work, catalog, wider) == (wait_days(hinted) == 0)

  prove wider.has(:format(hinted.edition.format))
    and wider.has(:language(hinted.edition.language))
    and wider.has(:branch(hinted.branch))
  prove catalog.volumes.has(hinted) and hinted.edition.works.has(work.id)

  if list_work(catalog, wider, work).best is some(best) {
    prove list_work(catalog, ticks, work).volumes.has(best)
    prove wider.has(:language(best.edition.language))
  }
}

pub fn count_available(catalog: Catalog, ticks: Ticks) -> Int {
  claim result == catalog.works.count(work => is_available_now(work, catalog, ticks))

  var available = Set<WorkId>()
  for at, volume in catalog.volumes {
    invariant every id: WorkId {
      available.has(id) == any seen in catalog.volumes[..at] {
        seen.edition.works.has(id) and can_take_now(seen, ticks)
      }
    }

    if is_takeable(volume, ticks) { available.extend(volume.edition.works) }
  }

  // The set and the available works have the same ids, and neither repeats one.
  spec works = catalog.works.filter(work => is_available_now(work, catalog, ticks))
  proof pigeonhole(works, work => work.id, available.keys())
  proof pigeonhole(available.keys(), id => id, works.map(work => work.id))
  available.size
}

spec fn could_take_with(volume: Volume, ticks: Ticks, tick: Tick) -> Bool {
  (ticks.formats.has(volume.edition.format) or tick == :format(volume.edition.format))
    and (ticks.languages.has(volume.edition.language) or tick == :language(volume.edition.language))
    and (ticks.branches.has(volume.branch) or tick == :branch(volume.branch))
    and volume.whereabouts == :on_shelf
    and volume.reservations == 0
}

// Returns how many more works would be available now with this box ticked.
pub fn gain_from(catalog: Catalog, ticks: Ticks, tick: Tick) -> Int {
  // It counts the works that aren't available, but have a free copy that lacks only this tick.
  claim result == catalog.works.count(work => {
    not is_available_now(work, catalog, ticks) and any volume in catalog.volumes {
      volume.edition.works.has(work.id) and could_take_with(volume, ticks, tick)
    }
  })

  var wider = copy ticks
  wider.set(tick, true)
  count_available(catalog, wider) - count_available(catalog, ticks)
}
