// A work's author and series, each of which is a link to a search.
import ../rules/catalog { Work }
import ./search_box { SearchLink }

pub view Byline(work: Work) {
  <p class="byline">
    <SearchLink class="quiet" scope={:author} name={work.author}/>
    <span class="muted">", {work.year}"</span>
    if work.series is some(place) {
      <span class="muted">" · "</span>
      <SearchLink class="quiet" scope={:series} name={place.name}/>
      <span class="muted">", book {place.number}"</span>
    }
  </p>
}
