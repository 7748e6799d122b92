import ./rules/samples { catalog_of, volume }

fn sample() -> Catalog { catalog_of("a b c", [volume("1", "a b"), volume("2", "c")]) }

test "an omnibus stays in the bag until its last wanted work has gone" {
  var saved = Profile { wanted: ["a", "b"], bag: ["1"] }
  saved.set_finished(sample(), ["a"], true)
  expect saved == Profile { wanted: ["b"], finished: ["a"], bag: ["1"] }
  saved.set_wanted(sample(), ["b"], false)
  expect saved == Profile { finished: ["a"] }
}

test "restoring a work keeps later changes to others" {
  before = Profile { wanted: ["a", "c"], bag: ["1", "2"] }
  var saved = copy before
  saved.set_finished(sample(), ["a"], true)
  saved.set_finished(sample(), ["c"], true)
  saved.restore(sample(), ["a"], before, [])
  expect saved == Profile { wanted: ["a"], finished: ["c"], bag: ["1"] }
}

test "a volume with no wanted work doesn't go in the bag" {
  var saved = Profile { wanted: ["a"] }
  for id in ["1", "2", "lost"] { saved.set_in_bag(sample(), id, true) }
  expect saved.bag == ["1"]
}
