// How soon the reader could have a work, and in which volume.
import ../rules/listings { Listing }
import ../rules/waits { wait_days }
import ./wording

pub view Offer(listing: Listing) {
  <div class="offer" class.ready={listing.availability() == :now}>
    if listing.best is some(best) {
      <strong class="wait">{wording.wait(wait_days(best))}</strong>
      <span class="source">"{wording.format(best.edition)} at {best.branch.label}"</span>
      if wording.other_title(best.edition, listing.work) is some(title) {
        <span class="other-title">{title}</span>
      }
      if listing.availability() != :now {
        <span class="reason muted">{wording.whereabouts(best)}</span>
      }
    } else {
      <strong class="wait unsuitable">"No acceptable copy"</strong>
    }
  </div>
}
