// Offers a shorter wait in return for another tick or two.
import locale
import ../reader
import ../rules/listings { Listing }
import ../rules/waits { wait_days }
import ../undo
import ./wording

// `place` is the id of the element that the focus goes to once the hint is taken.
pub view SoonerHint(listing: Listing, place: Str) {
  sooner = listing.sooner_volume(reader.ticks) else return
  missing = reader.ticks.missing_for(sooner)
  days = wait_days(sooner)

  // The words "Available now" are kept for works that are.
  promise = if days == 0 { "No wait" } else { wording.wait(days) }

  <p class="sooner">
    "{promise} if you "
    <button class="link" on.click={undo.take_hint(missing, place)}>
      "tick {locale.list(missing.map(tick => "{tick.label()}"))}"
    </button>
  </p>
}
