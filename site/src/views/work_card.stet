import ../rules/listings { Listing }
import ./offer { Offer }
import ./sooner_hint { SoonerHint }

pub view WorkCard(listing: Listing) {
  work = listing.work

  <li class="work sheet">
    <div class="about">
      <h3>{work.title}</h3>
      <p>{work.author}</p>
      <p class="blurb muted">{work.blurb}</p>
    </div>
    <div class="getting">
      <Offer listing={listing}/>
      <SoonerHint listing={listing}/>
    </div>
  </li>
}
