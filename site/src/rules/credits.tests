import ./samples { catalog_of, volume }

test "a work that two volumes share is credited to the fatter, on the trip or at home" {
  library = catalog_of("a b c d", [volume("1", "a b"), volume("2", "b c d")])
  wanted: List<WorkId> = ["a", "b", "c"]
  expect picks(library, Ticks {}, wanted, []).map(it => it.supplies.join("")) == ["a", "bc"]
  expect loans(library, wanted, ["1", "2"]).map(it => it.supplies.join("")) == ["a", "bc"]
}
