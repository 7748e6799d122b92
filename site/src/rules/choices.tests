import sim
import ./borrowing
import ./pickup { pickup_list }
import ./samples {
  Letter, catalog_of, draw_shelves, effort, every_subset, ids_of, is_in_any, volume,
}

// Each word is a work and then the id of its chosen copy, as in "a1".
fn choices_of(words: Str) -> List<Choice> {
  words.words().list().map(word => Choice { work: word[..1], volume: word[1..] })
}

fn trip(volumes: [Volume], wanted: [WorkId], chosen: Str, bag: [VolumeId] = []) -> Text {
  library = catalog_of("a b c d e", volumes)
  listed = pickup_list(library, Ticks {}, wanted, bag, choices: choices_of(chosen))
  listed.map(it => it.id).sorted().join(" ")
}

test "a chosen copy is collected, and its branch is a stop already" {
  volumes = [
    volume("1", "a b"),
    volume("2", "a", branch: :saltgate),
    volume("3", "b"),
    volume("4", "b c", branch: :saltgate),
  ]

  expect trip(volumes, ["a", "b"], "") == "1" and trip(volumes, ["a", "b"], "a2") == "2 4"
}

test "a choice doesn't count unless its work is wanted, and in a copy that could be taken" {
  volumes = [
    volume("1", "a"),
    volume("2", "a", due_in: 0),
    volume("3", "a", reservations: 1),
    volume("4", "a", branch: :orchard),
    volume("5", "a b"),
  ]

  expect trip(volumes, ["a"], each("a2", "a3", "a4", "b5", "a9")) == "1"
  expect trip(volumes, ["a"], "a5") == "5" and trip(volumes, ["a", "c"], "c5") == "1"
}

test "the trip goes round an omnibus that would make a chosen copy spare" {
  volumes = [volume("1", "a"), volume("2", "a b"), volume("3", "b", branch: :saltgate)]
  expect trip(volumes, ["a", "b"], "a1") == "1 3"
  expect trip(volumes, ["a", "b"], "a1", bag: ["1"]) == "1 3"
}

test "a choice is left out if its work is in the bag, or in an omnibus that another work needs" {
  volumes = [volume("1", "a"), volume("2", "a b"), volume("3", "c"), volume("4", "c d")]
  expect trip(volumes, ["a"], "a1", bag: ["2"]) == "2"
  expect trip(volumes, ["a", "b", "c"], "c4 a1") == "2 4"
}

test "of two choices that can't both be kept, the later one is" {
  volumes = [volume("1", "a"), volume("2", "a b"), volume("3", "b")]
  expect trip(volumes, ["a", "b"], "b2 a1") == "1 3" and trip(volumes, ["a", "b"], "a1 b2") == "2"
}

test "a chosen omnibus may share its work with another, if it has one of its own" {
  volumes = [volume("1", "a b"), volume("2", "b c"), volume("3", "a c d"), volume("4", "a")]
  expect trip(volumes[..2], ["a", "b", "c"], "b1") == "1 2"
  expect trip(volumes[..2], ["b", "c"], "b1") == "2"
  expect trip(volumes, ["a", "b", "c"], "b1") == "1 2"
  expect trip(volumes, ["a", "b", "c", "d"], "a1") == "1 3"
}

// Each line is a volume's id, a star if it's chosen, and the works that it supplies.
fn lines(
  volumes: [Volume],
  wanted: [WorkId],
  chosen: Str,
  bag: [VolumeId] = [],
  home: [VolumeId] = [],
) -> Text {
  library = catalog_of("a b c d e", volumes)
  picks = borrowing.plan(library, Ticks {}, wanted, bag, home, choices: choices_of(chosen)).picks
  picks
    .map(it => "{it.volume.id}{if it.is_chosen { "*" } else { ":" }}{it.supplies.join("")}")
    .join(" ")
}

test "a shared work is credited to its chosen copy, unless only the other is in the bag" {
  (volumes, wanted) = ([volume("1", "a b"), volume("2", "b c d")], ids_of([:a, :b, :c]))
  expect lines(volumes, wanted, "") == "1:a 2:bc" and lines(volumes, wanted, "b1") == "1*ab 2:c"
  expect lines(volumes, wanted, "b1", bag: ["2"]) == "1*a 2:bc"
  expect lines(volumes, wanted, "b1", bag: ["1", "2"]) == "1*ab 2:c"
}

test "a line isn't marked for a choice that doesn't count, even if its copy is listed" {
  volumes = [volume("1", "a b"), volume("2", "c", branch: :orchard)]
  expect lines(volumes, ["b", "c"], "a1 c2", bag: ["2"]) == "1:b 2:c"
}

test "a choice doesn't count while its work is at home" {
  volumes = [volume("1", "a"), volume("2", "a b"), volume("3", "b")]
  expect lines(volumes, ["a", "b"], "a2") == "2*ab"
  expect lines(volumes, ["a", "b"], "a2", home: ["2"]) == ""
  expect lines(volumes, ["a", "b"], "a2", home: ["1"]) == "3:b"
}

test "a choice that's left out has its reason, and one whose copy is at home isn't left out" {
  volumes = [volume("1", "a"), volume("2", "a"), volume("3", "b"), volume("4", "b c")]
  library = catalog_of("a b c", volumes)
  for (chosen, reasons) in [
    ("b3 a2", [Reason.copy_is_spare, :work_is_at_home].list()),
    ("b4 a1", []),
  ] {
    planned =
      borrowing.plan(library, Ticks {}, ["a", "b", "c"], [], ["1"], choices: choices_of(chosen))
    expect planned.left_out.map(it => it.reason) == reasons
  }
}

// Some of these won't count.
fn draw_choices(volumes: [Volume]) -> List<Choice> {
  var drawn = List<Choice>()
  for _ in 0..=Sim.below(4) {
    held = volumes[Sim.below(volumes.size)]
    work = held.edition.works[Sim.below(held.edition.works.size)]
    drawn.retain(other => other.work != work)
    drawn.push(Choice { work, volume: held.id })
  }

  drawn
}

fn is_needed(id: Str, trip: [Volume], wanted: [WorkId]) -> Bool {
  wanted.any(work => trip.filter(it => it.edition.works.has(work)).map(it => it.id) == ["{id}"])
}

test "no trip without a spare keeps the choices better, or keeps the same ones with less effort" (
  unwanted: List<Letter>,
) {
  volumes = draw_shelves()
  wanted = ids_of(Letter.all.filter(letter => not unwanted.first_items(2).has(letter)))
  (choices, taken) = (draw_choices(volumes), volumes[..Sim.below(3)].list())
  free = volumes.filter(it => it.reservations == 0 and it.branch != :orchard)
  obtainable = wanted.filter(work => is_in_any(free, work))

  var trips = every_subset(free.filter(it => not taken.has(it)))
    .filter(rest => rest.all(it => is_needed(it.id, taken + rest, wanted)))
    .map(rest => taken + rest)
    .filter(trip => obtainable.all(work => is_in_any(trip, work)))
  for choice in choices.reversed() {
    if not wanted.has(choice.work) or not free.any(it => it.id == choice.volume) { continue }
    keeping = trips.filter(trip => is_needed(choice.volume, trip, wanted))
    if not keeping.is_empty() { trips = keeping }
  }

  library = catalog_of("a b c d e", volumes)
  listed = pickup_list(library, Ticks {}, wanted, taken.map(it => it.id), choices: choices)
  expect trips.any(trip => trip.sorted_by(it => it.id) == listed.sorted_by(it => it.id))
  expect effort(listed) == trips.map(trip => effort(trip)).min()
}

test "a list with choices stays still, in whatever order it's ticked off" (unwanted: List<Letter>) {
  library = catalog_of("a b c d e", draw_shelves())
  wanted = ids_of(Letter.all.filter(letter => not unwanted.first_items(2).has(letter)))
  choices = draw_choices(library.volumes)
  var bag = library.volumes[..Sim.below(2)].map(it => it.id)
  planned = pickup_list(library, Ticks {}, wanted, bag, choices: choices)

  var left = planned.filter(it => not bag.has(it.id))
  while not left.is_empty() {
    bag.push(left.remove(Sim.below(left.size)).id)
    expect pickup_list(library, Ticks {}, wanted, bag, choices: choices) == planned
  }
}
