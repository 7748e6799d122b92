// Offers a shorter wait in return for another tick or two.
import locale
import ../reader
import ../rules/listings { Listing }
import ../rules/waits { wait_days }
import ./wording

pub view SoonerHint(listing: Listing) {
  sooner = listing.sooner_volume(reader.ticks) else return
  missing = reader.ticks.missing_for(sooner)

  <p class="sooner">
    "{wording.wait(wait_days(sooner))} if you "
    <button class="link" on.click={reader.settle_for(missing)}>
      "tick {locale.list(missing.map(tick => "{tick.label()}"))}"
    </button>
  </p>
}
