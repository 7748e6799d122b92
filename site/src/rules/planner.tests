import ./samples { Letter, Sketch, effort, every_subset, ids_of, is_in_any, volume, volumes_from }

fn proposed(offered: [Volume], needed: [WorkId], visited: [Branch] = []) -> Text {
  propose(offered, needed.map(work => Need { work, days: 0 }), visited)
    .map(it => it.id)
    .sorted()
    .join(" ")
}

test "an omnibus is better than two volumes, but worse than one thin one" {
  offered = [volume("1", "a b"), volume("2", "a"), volume("3", "b")]
  expect proposed(offered, ["a", "b"]) == "1"
  expect proposed(offered, ["a"]) == "2"
}

test "one stop with three volumes is better than two stops with two" {
  offered = [
    volume("1", "a b", branch: :orchard),
    volume("2", "a"),
    volume("3", "b"),
    volume("4", "c"),
  ]
  expect proposed(offered, ["a", "b", "c"]) == "2 3 4"
}

test "the fattest omnibus isn't always the best start" {
  offered = [volume("1", "a b d e"), volume("2", "a b c"), volume("3", "d e f")]
  expect proposed(offered, ["a", "b", "c", "d", "e", "f"]) == "2 3"
}

test "a branch that's being visited anyway costs nothing" {
  offered = [volume("1", "a"), volume("2", "a", branch: :orchard)]
  expect proposed(offered, ["a"], visited: [:orchard]) == "2"
}

test "a sooner volume is better than a thinner one, and one that's too late is no use" {
  offered = [
    volume("1", "a", due_in: 5),
    volume("2", "a c", due_in: 4),
    volume("3", "a b", due_in: 8),
  ]
  needed = [Need { work: "a", days: 7 }, Need { work: "b", days: 8 }]
  expect propose(offered, needed, [], days_to_trip: 7).map(it => it.id).sorted() == ["2", "3"]
}

test "a volume's branch only counts if it's ready for the trip" {
  offered = [volume("1", "a b", due_in: 8), volume("2", "a", branch: :orchard, due_in: 8)]
  (days, best) = each((7, "2"), (8, "1"))
  plan = propose(offered, [Need { work: "a", days: 8 }], [:central], days_to_trip: days)
  expect plan.map(it => it.id).join(" ") == best
}

test "nothing is proposed when nothing is needed, or when those offered can't supply it" {
  expect proposed([volume("1", "a")], []) == "" and proposed([volume("1", "a")], ["a", "b"]) == ""
}

test "no set of volumes beats the proposal" (
  sketches: List<Sketch>,
  letters: List<Letter>,
  branches: List<Branch>,
) {
  offered = volumes_from(sketches.first_items(8))
  needed = ids_of(letters).filter(work => is_in_any(offered, work))
  subsets = every_subset(offered).filter(subset => needed.all(work => is_in_any(subset, work)))
  for visited in [branches.first_items(0), branches.first_items(1), branches[..]] {
    plan = propose(offered, needed.map(work => Need { work, days: 0 }), visited)
    expect needed.all(work => is_in_any(plan, work)) and plan.all(it => offered.has(it))
    expect effort(plan, visited: visited)
      == subsets.map(subset => effort(subset, visited: visited)).min()
  }
}
