// The wanted works that are credited to one volume.
import icons { Icon }
import ../collection/collection { works_with_ids }
import ../focus
import ../reader
import ../rules/catalog { Edition, WorkId }

// `if_covered` is what to say if the edition has wanted works, but other volumes supply them all.
pub view Supplies(edition: Edition, works: [WorkId], if_covered: Str = "") {
  <div class="supplies">
    <span class="muted">
      if not works.is_empty() {
        "For"
      } else if edition.works.any(work => reader.wanted.has(work)) {
        {if_covered}
      } else {
        "Nothing on your list needs this."
      }
    </span>
    for work in works_with_ids(works) {
      <span class="supplied" id={focus.place_of(work)} tabindex="-1">
        <span>{work.title}</span>
        <button
          class="plain"
          aria-label="Take {work.title} off my list"
          on.click={reader.set_wanted([work.id], false)}
        >
          <Icon name={icons.x}/>
        </button>
      </span>
    }
  </div>
}
