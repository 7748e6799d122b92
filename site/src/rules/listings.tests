import ./samples { catalog_of, volume, work }

fn listing_of(volumes: [Volume]) -> Listing {
  list_work(catalog_of("a b", volumes), Ticks {}, work("a"))
}

test "works are listed once each, by their shortest acceptable wait" {
  library = catalog_of("a b c d e", [
    volume("1", "a", format: :audiobook),
    volume("2", "b", due_in: 2, reservations: 1),
    volume("3", "c", due_in: 20),
    volume("4", "d", due_in: 3),
    volume("5", "d e"),
    volume("6", "e"),
  ])

  listed = list_works(library, Ticks {})
  expect listed.map(listing => listing.work.id) == ["d", "e", "c", "b", "a"]
  expect listed.map(listing => listing.wait()) == [some(0), some(0), some(20), some(23), none]
  expect listed.map(listing => listing.best?.id else "") == ["5", "6", "3", "2", ""]
  expect listed.map(listing => listing.volumes.size) == [2, 2, 1, 1, 1]
}

test "an empty catalog lists nothing, and a work with no volumes is still listed" {
  expect list_works(Catalog(), Ticks {}).is_empty()
  expect listing_of([]).availability() == :unsuitable
}

test "a copy that's reserved, due today or at another branch isn't available now" {
  expect listing_of([volume("1", "a")]).availability() == :now
  expect listing_of([volume("1", "a", reservations: 1)]).availability() == :month
  expect listing_of([volume("1", "a", due_in: 0)]).availability() == :week
  expect listing_of([volume("1", "a", branch: :orchard)]).availability() == :unsuitable
}

expect [7, 8, 30, 31].map(availability_after) == [Availability.week, :month, :month, :later]

test "another format or branch is suggested only if it's sooner" {
  lent = volume("1", "a", due_in: 9)
  large = volume("2", "a", format: :large_print)
  far_and_large = volume("3", "a", branch: :orchard, format: :large_print)
  as_late = volume("4", "a", due_in: 9, format: :large_print)
  expect listing_of([lent, far_and_large, large]).sooner_volume(Ticks {}) == large
  expect listing_of([lent, as_late]).sooner_volume(Ticks {}) is none
}

test "another language is suggested only as a last resort" {
  polish = volume("1", "a", language: :polish)
  spoken = volume("2", "a", due_in: 9, format: :audiobook)
  expect listing_of([polish, volume("3", "a", due_in: 9)]).sooner_volume(Ticks {}) is none
  expect listing_of([polish, spoken]).sooner_volume(Ticks {}) == spoken
  expect listing_of([polish]).sooner_volume(Ticks {}) == polish
}

test "the count of available works agrees with the listings" (ticks: Ticks) {
  library = catalog_of("a b c d", [
    volume("1", "a b"),
    volume("2", "b c", branch: :orchard),
    volume("3", "d", reservations: 1),
    volume("4", "d", format: :hardback),
  ])

  expect count_available(library, ticks)
    == list_works(library, ticks).count(it => it.availability() == :now)
  expect gain_from(library, Ticks {}, :branch(:orchard)) == 1
}
