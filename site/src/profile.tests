test "an omnibus stays in the bag after its last wanted work has gone" {
  var saved = Profile { wanted: ["a", "b"], bag: ["1"] }
  saved.set_finished(["a"], true)
  expect saved == Profile { wanted: ["b"], finished: ["a"], bag: ["1"] }
  saved.set_wanted(["b"], false)
  expect saved == Profile { finished: ["a"], bag: ["1"] }
}

test "restoring a work keeps later changes to others, and to the bag" {
  before = Profile { wanted: ["a", "c"], bag: ["1", "2"] }
  var saved = copy before
  saved.set_finished(["a"], true)
  saved.set_finished(["c"], true)
  saved.set_in_bag("1", false)
  saved.restore(["a"], before)
  expect saved == Profile { wanted: ["a"], finished: ["c"], bag: ["2"] }
}

test "a volume goes in the bag even if another tab has just emptied the list" {
  var saved = Profile()
  saved.set_in_bag("1", true)
  expect saved.bag == ["1"]
}
