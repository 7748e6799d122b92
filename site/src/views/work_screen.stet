import locale
import ../collection/collection { works_with_ids }
import ../rules/listings { Listing }
import ./byline { Byline }
import ./copies_table { CopiesTable }
import ./cover { Cover }
import ./held_badge { HeldBadge }
import ./offer { Offer }
import ./search_box { SearchLink }
import ./series_screen { SeriesShelf }
import ./sooner_hint { SoonerHint }
import ./today { current_day }
import ./work_buttons { ReadBox, WantButton }

pub view WorkScreen(listing: Listing) {
  work = listing.work

  <header>
    <Cover work={work}/>
    <div class="about">
      <h1>{work.title}</h1>
      <Byline work={work}/>
      <p class="blurb">{work.blurb}</p>
      <p class="row">
        for subject in work.subjects { <SearchLink scope={:subject} name={subject}/> }
      </p>
      <div class="row actions">
        <WantButton work={work}/>
        <ReadBox work={work}/>
        <HeldBadge work={work}/>
      </div>
    </div>
    <div class="verdict sheet" id="verdict" tabindex="-1">
      <Offer listing={listing}/>
      if listing.wait() is some(days) and days > 0 { <ExpectedDate days={days}/> }
      <SoonerHint listing={listing} place="verdict"/>
    </div>
  </header>
  <section>
    <h2>"Every copy"</h2>
    <CopiesTable listing={listing}/>
  </section>
  <Omnibuses listing={listing}/>
  if work.series is some(place) { <SeriesShelf name={place.name}/> }
}

view ExpectedDate(days: Int) {
  live day = current_day()

  date = @day.date?.plus_days(days) else return

  <p class="expected">"Yours around {locale.date(date)}"</p>
}

view Omnibuses(listing: Listing) {
  editions = Set.of(listing.volumes.map(volume => volume.edition)).keys()
  omnibuses = editions.filter(edition => edition.is_omnibus())

  if omnibuses.is_empty() { return }

  <section>
    <h2>"Bound with other works"</h2>
    <div class="columns">
      for index, omnibus in omnibuses key index {
        <div class="omnibus sheet">
          <h3>{omnibus.title}</h3>
          <ol>
            for work in works_with_ids(omnibus.works) {
              <li>
                if work.id == listing.work.id {
                  {work.title}
                } else {
                  <a href="/?work={work.id}">{work.title}</a>
                }
              </li>
            }
          </ol>
        </div>
      }
    </div>
  </section>
}
