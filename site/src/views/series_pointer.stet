// Points from any book in a series to the one that the reader should read next.
import icons { Icon }
import ../collection/collection { library }
import ../reader
import ../rules/catalog { Work }
import ../rules/series

pub view SeriesPointer(work: Work) {
  place = work.series else return
  next = series.next_unread(library.works, place.name, reader.finished) else return

  if next.id == work.id {
    <span class="pointer badge warning">
      if place.number == 1 { "Start here" } else { "Read this next" }
    </span>
  } else {
    <a class="pointer" href="/?work={next.id}">
      <Icon name={icons.signpost}/>
      if next.series?.number == 1 { "Start with {next.title}" } else { "Next unread: {next.title}" }
    </a>
  }
}
