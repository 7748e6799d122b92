import ./samples { catalog_of, volume }

test "a catalog refuses a repeated id, and a volume of a work that it doesn't know" {
  expect catalog_of("a b a", []) fails CatalogError.repeated_work("a")
  expect catalog_of("a", [volume("1", "a"), volume("1", "a")]) fails CatalogError.repeated_volume(
    "1"
  )
  expect catalog_of("a", [volume("1", "a b")]) fails CatalogError.unknown_work("b")
}

test "a catalog refuses an edition that names one work twice" {
  expect catalog_of("a b", [volume("1", each("a a", "a b a"))]) fails CatalogError.bound_twice("a")
}

test "an omnibus contains each of its works, and no other" {
  omnibus = volume("1", "a b")
  expect omnibus.contains("a") and omnibus.contains("b") and not omnibus.contains("c")
  expect omnibus.edition.is_omnibus() and not volume("2", "a").edition.is_omnibus()
}

test "copies of one edition are counted as one edition" {
  volumes = [
    volume("1", "a"),
    volume("2", "a", branch: :saltgate),
    volume("3", "a", format: :hardback),
  ]
  expect count_editions(volumes) == 2
}
