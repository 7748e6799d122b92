import ./catalog { SeriesPlace }
import ./samples { work }

fn book(name: Str, number: Int) -> Work {
  Work { ..work("{name} {number}"), series: SeriesPlace { name, number } }
}

fn shuffled() -> List<Work> {
  [book("sea", 3), work("alone"), book("sky", 1), book("sea", 1), book("sea", 2)]
}

test "a series is in order of its numbers, whatever the catalog's order" {
  expect names(shuffled()) == ["sea", "sky"]
  expect books_in(shuffled(), "sea").map(it => it.id) == ["sea 1", "sea 2", "sea 3"]
}

test "the next book is the earliest one that's unread" {
  expect next_unread(shuffled(), "sea", [])?.id == "sea 1"
  expect next_unread(shuffled(), "sea", ["sea 1", "sea 3"])?.id == "sea 2"
  expect next_unread(shuffled(), "sky", ["sky 1"]) is none
}
