// Uses the page in any order, and compares what it saves with a plain model of README.md's rules.
import random
import test_tabs { BrowserTab, css, open_tab, wait }
import ./testing/books { Book, Holding, Loaned, ids_of }
import ./testing/saves { save, saved_in }
import ./testing/steps { show }
import ./testing/words { ferry_hardback, ferry_paperback }

with test_tabs

// What one press of Undo would give back.
data Mark { books: List<Book>, were_read: List<Book> }

data Model {
  wanted: List<Book> = [],
  finished: List<Book> = [],
  bag: List<Holding> = [],
  home: List<Holding> = [],
  marks: List<Mark> = [],
}

fn Model.wanted_in(self, holdings: [Holding]) -> List<Book> {
  Book.all.filter(book => @wanted.has(book) and holdings.any(held => held.has(book)))
}

fn Model.unlist(edit self, books: [Book]) { @wanted.retain(book => not books.has(book)) }

fn Model.mark_as_read(edit self, books: [Book]) {
  if books.any(book => @wanted.has(book)) {
    @marks.push(Mark { books: books.list(), were_read: books.filter(book => @finished.has(book)) })
  }

  @finished.extend(books)
  @unlist(books)
}

type Step = want | mark | tick_off | mark_bagful | finish_trip | give_back | undo | let_undo_lapse

// Most steps only matter once a volume is in the bag, so the ones that get it there come up more.
const mix: List<Step> = [
  :want, :want, :want, :tick_off, :tick_off, :tick_off, :mark, :mark, :undo, :undo, :mark_bagful,
  :finish_trip, :give_back, :let_undo_lapse,
]

fn take_step(tab: BrowserTab, edit model: Model, edit rng: random.Rng) {
  book = Book.all[rng.below(Book.all.size)]
  match mix[rng.below(mix.size)] {
    :want => {
      tab.click("Catalog")
      if model.wanted.has(book) {
        tab.click("On my list: {book.title}")
        model.unlist([book])
      } else {
        tab.click("Add to list: {book.title}")
        model.wanted.push(book)
      }
    }
    :mark => {
      show(tab, "series")
      tab.click("I’ve read it: {book.title}")
      if model.finished.has(book) {
        model.finished.retain(other => other != book)
      } else {
        model.mark_as_read([book])
      }
    }
    :tick_off => {
      show(tab, "pickup")
      listed = Holding.all.filter(held => tab.texts(css(".pick strong")).has(held.title))
      if listed.is_empty() { return }
      held = listed[rng.below(listed.size)]
      tab.click("In my bag: {held.title}")
      if model.bag.has(held) {
        model.bag.retain(other => other != held)
      } else {
        already_held = model.wanted_in(model.bag + model.home)
        expect model.wanted_in([held]).any(each => not already_held.has(each))
        model.bag.push(held)
      }
    }
    :mark_bagful => {
      (books, at_home) = (model.wanted_in(model.bag + model.home), model.wanted_in(model.home))
      if books.is_empty() { return }
      place = if at_home == books {
        "at home"
      } else if at_home.is_empty() {
        "in my bag"
      } else {
        "in my bag and at home"
      }

      show(tab, "pickup")
      tab.click("I’ve read the {books.size.with_noun("work", "works")} {place}")
      model.mark_as_read(books)
    }
    :finish_trip => {
      if model.bag.is_empty() { return }
      show(tab, "pickup")
      tab.click("Finish this trip")
      model.home += model.bag
      model.bag.clear()
    }
    :give_back => {
      if model.home.is_empty() { return }
      held = model.home.remove(rng.below(model.home.size))
      show(tab, "pickup")
      tab.click("Returned: {held.title}")
    }
    :undo => {
      mark = model.marks.pop() else return

      // F8 goes to the newest toast's button.
      tab.press("f8")
      tab.press("enter")
      model.finished.retain(other => mark.were_read.has(other) or not mark.books.has(other))
      model.wanted += mark.books
    }
    :let_undo_lapse => {
      show(tab, "pickup")
      wait(1m)
      expect not tab.is_visible("Undo")
      model.marks.clear()
    }
  }
}

// Each step redraws a screen, so this takes a few long walks, and not hundreds of generated ones.
test "the list, the marks, the bag and home agree with a model after every step" {
  set_time_limit(5m)
  tab = open_tab("/")
  var model = Model {}, rng = random.new(each(1, 2, 3, 4))
  for _ in 0..100 {
    take_step(tab, edit model, edit rng)
    stored = saved_in(tab)
    expect stored.wanted.sorted() == ids_of(model.wanted)
    expect stored.finished.sorted() == ids_of(model.finished)
    expect stored.bag.sorted() == Set.of(model.bag.map(held => "{held.id}")).keys().sorted()
    expect stored.home.sorted() == model.home.map(held => "{held.id}").sorted()
  }
}

type Place = shelf | bag | home

// The tabs are in separate browsers, and the test carries each save across, so either can miss
// some.
test "two tabs that miss each other's saves move a volume only as the reader says" {
  set_time_limit(2m)
  tabs = [open_tab("/?screen=pickup"), open_tab("/?screen=pickup", browser: "other")]
  var latest = Profile(), rng = random.new(each(1, 2, 3))
  var places: List<Place> = [:shelf, :bag]
  latest.wanted = ids_of(Book.all)
  latest.set_in_bag(Holding.single.id, true)
  for tab in tabs { save(tab, latest) }

  for _ in 0..60 {
    tab = tabs[rng.below(2)]
    save(tab, latest, is_heard: rng.below(4) == 0)
    held = Holding.all[rng.below(2)]
    (box, returned) = ("In my bag: {held.title}", "Returned: {held.title}")
    if tab.is_visible("Finish this trip") and rng.below(2) == 0 {
      tab.click("Finish this trip")
      places = places.map(place => if place == :bag { Place.home } else { place })
    } else if tab.is_visible(box) {
      asked: Place = if tab.is_checked(box) { :shelf } else { :bag }
      tab.click(box)
      if places[Int(held)] != :home { places[Int(held)] = asked }
    } else if tab.is_visible(returned) {
      tab.click(returned)
      if places[Int(held)] == :home { places[Int(held)] = :shelf }
    } else {
      continue
    }

    latest = saved_in(tab)
    for i, each in Holding.all {
      expected = (places[i] == :bag, places[i] == :home)
      expect (latest.bag.has(each.id), latest.home.has(each.id)) == expected
      (ticked, at_home) = (tab.texts(css(".taken strong")), tab.texts(css(".loan strong")))
      expect (ticked.has(each.title), at_home.has(each.title)) == expected
    }
  }
}

type Stage = suggested | reserved | collected

test "two tabs that miss each other's saves move a reservation only as the reader says" {
  set_time_limit(5m)
  tabs = [open_tab("/?screen=pickup"), open_tab("/?screen=pickup", browser: "other")]
  var latest = Profile(), rng = random.new(each(1, 2, 3)), weeks = 3
  var stages: List<Stage> = [:suggested, :suggested]
  latest.wanted = ["a-bonded-death", "soup-mostly"]
  for tab in tabs { save(tab, latest) }

  for _ in 0..80 {
    (tab, held) = (tabs[rng.below(2)], Loaned.all[rng.below(2)])
    show(tab, if rng.below(4) == 0 { "pickup" } else { "reservations" })
    save(tab, latest, is_heard: rng.below(4) == 0)
    box = css(".controls input[aria-label*='{held.title}']")
    collected = css(".controls button[aria-label*='{held.title}']")
    edit stage = stages[Int(held)]
    if tab.is_visible("Returned: {held.title}") {
      tab.click("Returned: {held.title}")
      if stage == :collected { stage = :suggested }
    } else if not tab.is_visible(box) {
      continue
    } else if rng.below(5) == 0 {
      weeks = if tab.value("My next trip is in") == "1" { 2 } else { 1 }
      tab.type("My next trip is in", "{weeks}")
    } else if tab.is_visible(collected) and rng.below(2) == 0 {
      tab.click(collected)
      if stage == :reserved { stage = :collected }
    } else {
      asked: Stage = if tab.is_checked(box) { :suggested } else { :reserved }
      tab.click(box)
      if stage != :collected { stage = asked }
    }

    latest = saved_in(tab)
    expect latest.weeks_to_trip == weeks and latest.bag.is_empty()
    for i, each in Loaned.all {
      expect latest.reserved.has(each.id) == (stages[i] == :reserved)
      expect latest.home.has(each.id) == (stages[i] == :collected)
    }
  }
}

table Ferry | id: Str                                      | box: Str {
  hardback  | "the-last-ferry-is-at-four/hardback/2016/1"  | ferry_hardback
  paperback | "the-last-ferry-is-at-four/paperback/2017/1" | ferry_paperback
}

test "two tabs that miss each other's saves change a choice only as the reader says" {
  set_time_limit(2m)
  work = "the-last-ferry-is-at-four"
  tabs = [open_tab("/?work={work}"), open_tab("/?work={work}", browser: "other")]
  var latest = Profile(), rng = random.new(each(1, 2, 3))
  var chosen: Ferry? = none
  for _ in 0..40 {
    (tab, row) = (tabs[rng.below(2)], Ferry.all[rng.below(2)])
    save(tab, latest, is_heard: rng.below(4) == 0)
    if not tab.is_checked(row.box) { chosen = row } else if chosen == row { chosen = none }
    tab.click(row.box)

    latest = saved_in(tab)
    expected = Ferry.all.filter(it => chosen == it)
    expect latest.choices == expected.map(it => Choice { work, volume: it.id })
    expect latest.wanted == ["{work}"]
      and Ferry.all.filter(it => tab.is_checked(it.box)) == expected
  }
}
