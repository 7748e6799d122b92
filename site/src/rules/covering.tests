import ./samples { volume }

test "spare volumes are dropped from a poor proposal" {
  poor = [volume("1", "a"), volume("2", "a b"), volume("3", "a b"), volume("4", "e")]
  needs = [Need { work: "a", days: none }, Need { work: "b", days: none }]
  expect without_spares(poor, needs, []).map(it => it.id) == ["3"]
}

test "spare suggestions are dropped from a poor proposal, but no reservation is" {
  poor = [volume("1", "a"), volume("2", "a b"), volume("3", "a b", due_in: 9), volume("4", "e")]
  needs = [Need { work: "a", days: 0 }, Need { work: "b", days: 9 }]
  expect without_spares(poor, needs, ["4"]).map(it => it.id) == ["2", "4"]
}

test "a fixed volume that's out meets a need, unless it would come too late" {
  offered = [volume("1", "a", due_in: 9), volume("2", "a")]
  (days, expected) = each((none, "1"), (some(9), "1"), (some(8), "1 2"))
  kept = cover(offered, [Need { work: "a", days }], ["1"], [:central])
  expect kept.map(it => it.id).join(" ") == expected
}
