import sim
import ./credits { picks }
import ./samples {
  Letter, Sketch, catalog_of, draw_shelves, effort, every_subset, ids_of, is_in_any, volume,
  volumes_from,
}

// Each line is a volume's id, and then the works that it supplies.
fn lines(volumes: [Volume], wanted: [WorkId], bag: [VolumeId] = []) -> List<Text> {
  trip = picks(catalog_of("a b c d e", volumes), Ticks {}, wanted, bag)
  trip.map(pick => "{pick.volume.id}:{pick.supplies.join("")}")
}

test "one omnibus supplies several works" {
  volumes = [volume("1", "a"), volume("2", "b"), volume("3", "a b c")]
  expect lines(volumes, ["a", "b"]) == ["3:ab"]
  expect lines(volumes, ["a", "a"]) == ["1:a"]
  expect lines(volumes, []).is_empty()
}

test "a work that two needed omnibuses share is supplied by just one" {
  expect lines([volume("1", "a b"), volume("2", "b c d")], ["a", "b", "c"]) == ["1:a", "2:bc"]
}

test "volumes that are out, reserved or unacceptable are never asked for" {
  volumes = [
    volume("1", "a", due_in: 0),
    volume("2", "b", reservations: 1),
    volume("3", "c", branch: :orchard),
    volume("4", "d"),
  ]

  expect lines(volumes, ["a", "b", "c", "d"]) == ["4:d"]
}

test "the list goes by branch, then by shelf, and then along the shelf" {
  volumes = [
    volume("1", "a", branch: :saltgate),
    volume("2", "b", shelf: :crime, shelf_mark: "ABE"),
    volume("3", "c", shelf_mark: "ZED"),
    volume("4", "d", shelf_mark: "MAY"),
  ]

  expect lines(volumes, ["a", "b", "c", "d"]) == ["4:d", "3:c", "2:b", "1:a"]
}

test "a work in the bag is covered, even if its volume is no longer acceptable" {
  volumes = [volume("1", "a", branch: :orchard), volume("2", "b"), volume("3", "a b c")]
  expect lines(volumes, ["a", "b"], bag: ["1"]) == ["2:b", "1:a"]
  expect lines(volumes, ["a", "c"], bag: ["1"]) == ["3:c", "1:a"]
}

test "a trip stays at the branch where the bag was filled, and takes the thinnest volume there" {
  volumes = [
    volume("1", "b"),
    volume("2", "b c d", branch: :saltgate),
    volume("3", "b c", branch: :saltgate),
    volume("4", "a", branch: :saltgate),
  ]

  expect lines(volumes, ["a", "b"], bag: ["4"]) == ["4:a", "3:b"]
}

test "the list stays still while its volumes go into the bag" (
  sketches: List<Sketch>,
  letters: List<Letter>,
  turns: List<u8>,
) {
  library = catalog_of("a b c d e", volumes_from(sketches.first_items(10)))
  wanted = ids_of(letters)
  planned = pickup_list(library, Ticks {}, wanted, [])
  if planned.is_empty() { return }

  bag = turns.map(turn => planned[turn % planned.size].id)
  expect pickup_list(library, Ticks {}, wanted, bag) == planned
}

test "no trip beats the pickup list, whatever is in the bag" (unwanted: List<Letter>) {
  volumes = draw_shelves()
  wanted = ids_of(Letter.all.filter(letter => not unwanted.first_items(3).has(letter)))
  for bag_size in 0..=2 {
    taken = volumes[..bag_size].list()
    free = volumes[bag_size..].filter(it => it.reservations == 0 and it.branch != :orchard)
    obtainable = wanted.filter(work => is_in_any(free, work))
    trips = every_subset(free).map(subset => taken + subset)
    complete = trips.filter(trip => obtainable.all(work => is_in_any(trip, work)))

    listed = pickup_list(catalog_of("a b c d e", volumes), Ticks {}, wanted, taken.map(it => it.id))
    expect effort(listed) == complete.map(trip => effort(trip)).min()
  }
}

test "the list stays still from any bag, in whatever order it's ticked off" (
  unwanted: List<Letter>,
) {
  library = catalog_of("a b c d e", draw_shelves())
  wanted = ids_of(Letter.all.filter(letter => not unwanted.first_items(3).has(letter)))
  var bag = library.volumes[..Sim.below(3)].map(it => it.id)
  planned = pickup_list(library, Ticks {}, wanted, bag)

  var left = planned.filter(it => not bag.has(it.id))
  while not left.is_empty() {
    bag.push(left.remove(Sim.below(left.size)).id)
    expect pickup_list(library, Ticks {}, wanted, bag) == planned
  }
}
