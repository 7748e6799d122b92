// Reading a series in order.
import ./catalog { Work, WorkId }

pub fn names(works: [Work]) -> List<Text> {
  // Every series has one shelf, and no shelf is empty.
  claim every name: Text {
    result.has(name) == any work in works { work.series?.name == name }
  }

  claim result.all_distinct(name => name)

  Set.of(works.filter_map(work => work.series?.name)).keys()
}

fn number_of(work: Work) -> Int { work.series?.number else 0 }

pub fn books_in(works: [Work], name: Str) -> List<Work> {
  claim is_permutation(result, works.filter(work => work.series?.name == name))
  claim every i in 1..result.size {
    result[i - 1].series is some(earlier)
      and result[i].series is some(later)
      and earlier.number <= later.number
  }

  works.filter(work => work.series?.name == name).sorted_by(number_of)
}

// The next book is the earliest unread one, so a reader who skipped a book is sent back to it.
pub fn next_unread(works: [Work], name: Str, finished: [WorkId]) -> Work? {
  claim if result is some(next) {
    works.has(next) and next.series?.name == name and not finished.has(next.id)
  }

  claim every work in works {
    if work.series is some(place) and place.name == name and not finished.has(work.id) {
      result is some(next) and next.series is some(first) and first.number <= place.number
    }
  }

  unread = works.filter(work => work.series?.name == name and not finished.has(work.id))
  unread.min_by(number_of)
}
