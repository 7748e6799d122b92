import ../focus
import ../rules/listings { Listing }
import ./byline { Byline }
import ./cover { Cover }
import ./held_badge { HeldBadge }
import ./offer { Offer }
import ./series_pointer { SeriesPointer }
import ./sooner_hint { SoonerHint }
import ./spines { Spines }
import ./work_buttons { ReadBox, WantButton }

pub view WorkCard(listing: Listing) {
  work = listing.work

  <li class="work sheet" id={focus.place_of(work)}>
    <Cover work={work}/>
    <div class="about">
      <h3><a href="/?work={work.id}">{work.title}</a></h3>
      <Byline work={work}/>
      <p class="blurb muted">{work.blurb}</p>
      <div class="row actions">
        <WantButton work={work}/>
        <ReadBox work={work}/>
        <HeldBadge work={work}/>
        <SeriesPointer work={work}/>
      </div>
    </div>
    <div class="getting">
      <Offer listing={listing}/>
      <SoonerHint listing={listing} place={focus.place_of(work)}/>
      <Spines volumes={listing.volumes}/>
    </div>
  </li>
}
