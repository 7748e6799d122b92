test "an omnibus stays in the bag after its last wanted work has gone" {
  var saved = Profile { wanted: ["a", "b"], bag: ["1"] }
  saved.set_finished(["a"], true)
  expect saved == Profile { wanted: ["b"], finished: ["a"], bag: ["1"] }
  saved.set_wanted(["b"], false)
  expect saved == Profile { finished: ["a"], bag: ["1"] }
}

test "restoring a work keeps later changes to others, and to the bag" {
  before = Profile { wanted: ["a", "c"], bag: ["1", "2"] }
  var saved = copy before
  saved.set_finished(["a"], true)
  saved.set_finished(["c"], true)
  saved.set_in_bag("1", false)
  saved.restore(["a"], before)
  expect saved == Profile { wanted: ["a"], finished: ["c"], bag: ["2"] }
}

test "a volume goes in the bag even if another tab has just emptied the list" {
  var saved = Profile()
  saved.set_in_bag("1", true)
  expect saved.bag == ["1"]
}

test "finishing a trip takes the whole bag home, and volumes go back one at a time" {
  var saved = Profile { wanted: ["a"], finished: ["b"], bag: ["2", "3"], home: ["1"] }
  saved.finish_trip()
  expect saved == Profile { wanted: ["a"], finished: ["b"], home: ["1", "2", "3"] }
  saved.return_volume("2")
  expect saved == Profile { wanted: ["a"], finished: ["b"], home: ["1", "3"] }
}

test "a step from a tab that's out of date moves nothing" {
  before = Profile { bag: ["1"], home: ["2"], reserved: ["3"] }
  is_ticked = each(true, false)
  var saved = copy before
  for id in ["2", "3"] { saved.set_in_bag(id, is_ticked) }
  for id in ["1", "2"] { saved.set_reserved(id, is_ticked) }
  for id in ["1", "3"] { saved.return_volume(id) }
  for id in ["1", "2", "4"] { saved.collect(id) }
  expect saved == before
}

test "a reservation outlasts a finished trip, and goes when it's collected or unticked" {
  var saved = Profile { bag: ["1"] }
  for id in ["2", "3", "4"] { saved.set_reserved(id, true) }
  saved.collect("2")
  expect saved == Profile { bag: ["1"], home: ["2"], reserved: ["3", "4"] }
  saved.finish_trip()
  saved.set_reserved("3", false)
  expect saved == Profile { home: ["2", "1"], reserved: ["4"] }
}

fn choice(work: Str, volume: Str) -> Choice { Choice { work, volume } }

test "choosing a copy lists its work, and replaces that work's choice with a later one" {
  var saved = Profile()
  for made in [choice("a", "1"), choice("b", "1"), choice("a", "2")] { saved.choose_copy(made) }
  expect saved == Profile { wanted: ["a", "b"], choices: [choice("b", "1"), choice("a", "2")] }
}

test "clearing a choice leaves its work on the list, and spares the one that replaced it" {
  var saved = Profile { wanted: ["a", "b"], choices: [choice("b", "1"), choice("a", "2")] }
  saved.clear_choice(choice("a", "1"))
  expect saved.choices.size == 2
  saved.clear_choice(choice("b", "1"))
  expect saved == Profile { wanted: ["a", "b"], choices: [choice("a", "2")] }
}

test "a choice outlasts its copy's loan, and its work's place on the list" {
  var saved = Profile { wanted: ["a"], bag: ["1"], choices: [choice("a", "1")] }
  saved.finish_trip()
  saved.set_finished(["a"], true)
  saved.return_volume("1")
  expect saved == Profile { finished: ["a"], choices: [choice("a", "1")] }
}
