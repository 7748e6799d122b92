import sim
import ./catalog { Volume }
import ./samples {
  Letter, catalog_of, draw_shelves, effort, every_subset, ids_of, is_in_any, volume,
}

// Gives the trip and then the volumes at home, each as its id and the works that it supplies.
fn lines(volumes: [Volume], wanted: [WorkId], home: [VolumeId], bag: [VolumeId] = []) -> Text {
  planned = plan(catalog_of("a b c d e", volumes), Ticks {}, wanted, bag, home)
  trip = planned.picks.map(pick => "{pick.volume.id}:{pick.supplies.join("")}")
  at_home = planned.loans.map(loan => "{loan.volume.id}:{loan.supplies.join("")}")
  "{trip.join(" ")} | {at_home.join(" ")}"
}

test "a volume at home covers its works, even if it's unacceptable or out" {
  volumes = [volume("1", "a b", branch: :orchard, due_in: 3), volume("2", "a"), volume("3", "c")]
  expect lines(volumes, ["a", "c"], ["1", "lost"]) == "3:c | 1:a"
}

test "a work is credited to a volume at home first, and then to the bag" {
  volumes = [volume("1", "a"), volume("2", "a b"), volume("3", "a b c")]
  expect lines(volumes, ["a", "b", "c"], ["1"], bag: ["2"]) == "2:b 3:c | 1:a"
}

test "volumes at home are in order of title, and a work that two share is credited once" {
  volumes = [volume("1", "e"), volume("2", "b c d"), volume("3", "a b")]
  expect lines(volumes, ["a", "b", "b"], ["2", "1", "3"]) == " | 3:a 2:b 1:"
}

test "a wanted work is waiting unless the trip, the bag or home covers it" {
  volumes = [
    volume("1", "a", due_in: 3),
    volume("2", "b", due_in: 3),
    volume("3", "c"),
    volume("4", "d", due_in: 3),
  ]
  planned = plan(catalog_of("a b c d e", volumes), Ticks {}, ids_of(Letter.all), ["1"], ["2"])
  expect planned.waiting == ["d", "e"]
}

test "no trip beats the one that's planned, whatever is at home" (unwanted: List<Letter>) {
  volumes = draw_shelves()
  wanted = ids_of(Letter.all.filter(letter => not unwanted.first_items(2).has(letter)))
  bag_size = Sim.below(2)
  held = bag_size + 1 + Sim.below(2)
  (bag, home) = (volumes[..bag_size].list(), volumes[bag_size..held])
  free = volumes[held..].filter(it => it.reservations == 0 and it.branch != :orchard)
  needed = wanted.filter(work => is_in_any(free, work) and not is_in_any(home, work))
  trips = every_subset(free).map(subset => bag + subset)
  complete = trips.filter(trip => needed.all(work => is_in_any(trip, work)))

  library = catalog_of("a b c d e", volumes)
  planned = plan(library, Ticks {}, wanted, bag.map(it => it.id), home.map(it => it.id))
  expect effort(planned.picks.map(pick => pick.volume)) == complete.map(trip => effort(trip)).min()
}
