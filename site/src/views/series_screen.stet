import ../collection/collection { library }
import ../focus
import ../reader
import ../rules/catalog { Work }
import ../rules/listings { list_work }
import ../rules/series
import ./cover { Cover }
import ./held_badge { HeldBadge }
import ./offer { Offer }
import ./sooner_hint { SoonerHint }
import ./work_buttons { ReadBox, WantButton }

pub view SeriesScreen() {
  <hgroup>
    <h1>"Where were you up to?"</h1>
    <p>"Tick the books that you’ve read, and each series points to your next one."</p>
  </hgroup>
  for name in series.names(library.works) { <SeriesShelf name={name}/> }
}

pub view SeriesShelf(name: Str) {
  live books = series.books_in(library.works, name)
  live next = series.next_unread(library.works, name, reader.finished)
  live read_count = @books.count(book => reader.finished.has(book.id))

  <section class="series sheet" aria-label={name}>
    <div>
      <h2>"{name} " <small class="muted">"{@read_count} of {@books.size} read"</small></h2>
      <ol>
        for book in @books {
          <li class.next={@next?.id == book.id} class.finished={reader.finished.has(book.id)}>
            <a href="/?work={book.id}" aria-label={book.title}><Cover work={book}/></a>
            <ReadBox work={book}/>
          </li>
        }
      </ol>
    </div>
    <div class="up-next" id={@next.map(focus.place_of)}>
      if @next is some(next) { <UpNext work={next}/> } else { <h3>"You’ve read them all."</h3> }
    </div>
  </section>
}

view UpNext(work: Work) {
  live listing = list_work(library, reader.ticks, work)

  <div>
    <p class="eyebrow">"Next unread"</p>
    <h3><a class="quiet" href="/?work={work.id}">{work.title}</a></h3>
  </div>
  <Offer listing={@listing}/>
  <SoonerHint listing={@listing} place={focus.place_of(work)}/>
  <div class="row"><WantButton work={work}/><HeldBadge work={work}/></div>
}
