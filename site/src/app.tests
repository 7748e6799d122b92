import test_tabs { BrowserTab, css, open_blank_tab, open_tab, wait }
import text_search
import ./collection/collection { library }
import ./profile { Profile }
import ./rules/catalog { Branch, Format, Language, Volume, WorkId }
import ./rules/choices { Choice }
import ./rules/ticks { Ticks }
import ./testing/saves {
  open_with, open_with_text, profile_of, save, save_before_home, save_text, saved_text, unread_text,
}
import ./testing/steps { open_sample }
import ./testing/words { loss_notice }

with test_tabs

fn is_ticked(volume: Volume, ticks: Ticks) -> Bool {
  ticks.branches.has(volume.branch)
    and ticks.formats.has(volume.edition.format)
    and ticks.languages.has(volume.edition.language)
}

// This works the answer out from the raw collection, without any of the rules' code.
fn free_copies(ticks: Ticks) -> List<Volume> {
  library.volumes.filter(volume => {
    volume.whereabouts == :on_shelf and volume.reservations == 0 and is_ticked(volume, ticks)
  })
}

fn titles_on_shelves(ticks: Ticks) -> List<Text> {
  free = free_copies(ticks)
  works = library.works.filter(work => free.any(volume => volume.edition.works.has(work.id)))
  works.map(work => work.title).sorted()
}

test "the screens keep the brief's rules for a reader who wants every work" {
  ticks = each(
    Ticks {},
    Ticks.everything(),
    Ticks { formats: [:large_print, :audiobook] },
    Ticks { languages: [:spanish, :polish] },
    Ticks { branches: [:orchard] },
    Ticks { branches: [] },
  )

  tab = open_tab("/")
  save(tab, profile_of(ticks, wanted: library.works.map(work => work.id)))
  expect tab.texts(css(".work h3")).sorted() == library.works.map(work => work.title).sorted()
  expect tab.texts(css(".group-now h3")).sorted() == titles_on_shelves(ticks)

  tab.visit("/?screen=pickup")
  expect tab.texts(css(".supplied")).sorted() == titles_on_shelves(ticks)
  expect tab.count(css(".supplied")) + tab.count(css(".not-today .work")) == 40
}

const choosy_readers = [
  Ticks { formats: [:large_print, :audiobook] },
  Ticks { languages: [:spanish, :polish] },
  Ticks { branches: [:orchard] },
  Ticks { formats: [:hardback], languages: [:english, :french], branches: [:central, :millbrook] },
]

test "the count and each +number agree with the raw collection" {
  ticks = choosy_readers[each(0..4)]
  (formats, languages, branches) = (ticks.formats, ticks.languages, ticks.branches)
  boxes = Format.all.map(
    it => ("{it.label}", Ticks { formats: formats + [it], languages, branches })
  )
    + Language.all.map(
      it => ("{it.label}", Ticks { formats, languages: languages + [it], branches })
    )
    + Branch.all.map(it => ("{it.label}", Ticks { formats, languages, branches: branches + [it] }))

  available = titles_on_shelves(ticks).size
  var expected = List<Text>()
  for (label, wider) in boxes {
    gain = titles_on_shelves(wider).size - available
    if gain > 0 { expected.extend([label, "+{gain}"]) }
  }

  tab = open_tab("/")
  save(tab, profile_of(ticks))
  expect tab.is_visible("{available} of 40 works available now")
  expect tab.texts(css(".tick:has(.gain) > *")) == expected
}

fn raw_wait(volume: Volume) -> Int {
  21 * Int(volume.reservations) + match volume.whereabouts {
    :on_shelf => 0
    :on_loan(0) => 1
    :on_loan(due_in) => if due_in < 0 { 7 } else { Int(due_in) }
  }
}

fn shortest_raw_wait(title: Str, ticks: Ticks) -> Int? {
  work = library.works.first_where(it => it.title == title) else panic("there's no such work")
  acceptable =
    library.volumes.filter(volume => volume.edition.works.has(work.id) and is_ticked(volume, ticks))
  acceptable.map(raw_wait).min()
}

test "the cards are drawn in order of wait, each with its shortest, whatever the search" {
  ticks = choosy_readers[each(0..4)]
  (address, found) = each(("/", 40), ("/?query=mystery", 12))
  tab = open_tab(address)
  save(tab, profile_of(ticks))
  waits = tab.texts(css(".work h3")).map(title => shortest_raw_wait(title, ticks))
  expect waits.size == found and waits.is_sorted_by(days => days else Int.max_value())
  expect tab.texts(css(".work .wait")) == waits.map(wait => match wait {
    none => "No acceptable copy"
    some(0) => "Available now"
    some(1) => "Likely tomorrow"
    some(days) => "About {days} days"
  })
}

test "reserving every suggestion moves no line, and changes neither today's trip nor the catalog" {
  set_time_limit(5m)
  ticks = each(Ticks {}, Ticks.everything(), choosy_readers[3])
  tab = open_tab("/")
  save(tab, profile_of(ticks, wanted: library.works.map(work => work.id)))
  before = todays_figures(tab)

  tab.click("Reservations")
  for weeks in ["1 week", "3 weeks", "2 weeks"] {
    tab.type("My next trip is in", weeks)
    lines = tab.texts(css("main h2, .summary, .request > :first-child"))
    for title in tab.texts(css(".request:not(:has(:checked)) strong")) {
      tab.click(css(".controls input:not(:checked)[aria-label*=': {title},']"))
      expect tab.texts(css("main h2, .summary, .request > :first-child")) == lines
    }

    titles = library.works.map(work => work.title).sorted()
    expect tab.texts(css(".supplied")).sorted()
      == titles.filter(title => shortest_raw_wait(title, ticks) is some(days) and days > 0)
    expect tab.texts(css(".no-copy h3")).sorted()
      == titles.filter(title => shortest_raw_wait(title, ticks) is none)
  }

  expect tab.count(css(".controls :checked")) >= 5 and todays_figures(tab) == before
}

fn todays_figures(tab: BrowserTab) -> List<Text> {
  tab.visit("/")
  catalog = tab.texts(css("main h2, .work h3, .getting, .tally, .gain"))
  tab.visit("/?screen=pickup")
  catalog + tab.texts(css("hgroup p, .stop, .not-today h3"))
}

test "every work's table has a box for each free copy, under a name of its own, and fits a phone" {
  set_time_limit(5m)
  ticks = Ticks.everything()
  tab = open_tab("/")
  save(tab, profile_of(ticks))
  tab.resize(320, 800)
  for work in library.works {
    tab.visit("/?work={work.id}")
    free = free_copies(ticks).filter(volume => volume.edition.works.has(work.id))
    expect tab.count(css(".copies input")) == free.size
    names = List.filled_by(free.size, i => {
      tab.attribute(css("tbody tr:nth-child({i + 1}) input"), "aria-label")
        else panic("it has no name")
    })

    expect Set.of(names).size == free.size
    expect not tab.overflows_horizontally(css("html, .copies, .choice"))
  }
}

test "a choice for every work loses none, and changes neither the catalog nor the suggestions" {
  set_time_limit(5m)
  (ticks, is_reversed) = (each(Ticks {}, Ticks.everything()), each(false, true))
  var saved = profile_of(ticks, wanted: library.works.map(work => work.id))
  tab = open_with(saved, "/")
  before = other_screens(tab)

  volumes = free_copies(Ticks.everything())
  for volume in if is_reversed { volumes.reversed() } else { volumes } {
    for work in volume.edition.works { saved.choose_copy(Choice { work, volume: volume.id }) }
  }

  save(tab, saved)
  expect other_screens(tab) == before
  tab.visit("/?screen=pickup")
  expect tab.texts(css(".supplied")).sorted() == titles_on_shelves(ticks)
  expect tab.count(css(".pick:not(:has(.supplied))")) == 0 and tab.count(css(".chosen")) >= 5
}

fn other_screens(tab: BrowserTab) -> List<Text> {
  ["/", "/?screen=series", "/?screen=reservations"].map(address => {
    tab.visit(address)
    tab.screen()
  })
}

test "a reader can reserve the whole collection, and that and the navigation fit a phone" {
  set_time_limit(120s)
  var saved = Profile()
  saved.wanted = library.works.map(work => work.id)
  saved.ticks.branches = []
  for volume in library.volumes { saved.set_reserved(volume.id, true) }

  tab = open_with(saved, "/?screen=reservations")
  tab.resize(320, 800)
  expect tab.count(css(".request")) == library.volumes.size
  expect tab.texts(css(".supplied")).sorted() == library.works.map(work => work.title).sorted()
  expect not tab.overflows_horizontally(css("html, .request"))
  links = tab.bounding_boxes(css("nav a"))
  expect links.size == 4 and links.all(link => link.x >= 0.0 and link.x + link.width <= 320.0)
}

test "every screen fits a phone and a tablet" {
  set_time_limit(120s)
  tab = open_tab("/?screen=pickup")
  tab.resize(each(340, 740), 800)
  tab.click("Try a sample list")
  for address in [
    "/", "/?screen=series", "/?screen=pickup", "/?screen=reservations", "/?work=the-salt-ledger",
  ] {
    tab.visit(address)
    expect not tab.overflows_horizontally(css("html"))
  }
}

test "a reader can hold the whole collection, and that fits a phone" {
  set_time_limit(120s)
  var saved = Profile()
  saved.wanted = library.works.map(work => work.id)
  for i, volume in library.volumes {
    saved.set_in_bag(volume.id, true)
    if i == library.volumes.size / 2 { saved.finish_trip() }
  }

  tab = open_with(saved, "/?screen=pickup")
  tab.resize(320, 800)
  expect tab.is_visible("I’ve read the 40 works in my bag and at home")
  expect not tab.overflows_horizontally(css("main"))

  tab.click("Finish this trip")
  titles = library.volumes.map(volume => volume.edition.title)
  expect tab.texts(css(".loan strong")) == titles.sorted_by(title => text_search.fold(title))
  expect tab.texts(css(".supplied")).sorted() == library.works.map(work => work.title).sorted()
  expect tab.is_visible("The rest of what’s at home covers this.")
}

test "a long word in any part of the address fits a phone" {
  set_time_limit(120s)
  tab = open_tab("/")
  tab.resize(340, 800)
  for start in ["/", "/?screen=", "/?work=", "/?scope=", "/?query=", "/?scope=subject&query="] {
    tab.visit(start + "w".repeat(200))
    expect not tab.overflows_horizontally(css("html"))
  }
}

test "minutes after the reader's midnight, each screen says what a reload would" {
  set_time_limit(120s)
  (zone, until_midnight) = each(("UTC", 15h), ("Asia/Tokyo", 6h), ("Pacific/Honolulu", 1h))
  tab = open_blank_tab()
  tab.set_time_zone(zone)
  tab.visit("/?screen=pickup")
  tab.click("Try a sample list")
  tab.visit(
    each(
      "/",
      "/?screen=series",
      "/?screen=pickup",
      "/?screen=reservations",
      "/?work=a-bonded-death",
    )
  )

  wait(until_midnight + 2m)
  left_open = tab.screen()
  tab.reload()
  expect left_open == tab.screen()
}

test "an earlier version's lists load as they were, with nothing at home" {
  tab = open_with_text(save_before_home, "/?screen=pickup")
  expect tab.texts(css("main h2, .taken strong, .supplied"))
    == ["Central", "The Tide Office Omnibus", "Low Water"]
}

test "a saved profile that can't be read gives a fresh start, and says so" {
  tab = open_with_text("nonsense", "/")
  expect tab.is_visible("20 of 40 works available now") and tab.count(css(".count")) == 0
  wait(1h)
  expect tab.is_visible(loss_notice)
  tab.click("Dismiss")
  expect not tab.is_visible(loss_notice)
}

const unreadable_texts: List<Text> = [
  "nonsense",
  "",
  save_before_home.first_bytes(150),
  save_before_home.replace("hardback", "scroll"),
  `{"bag":["1"],"home":["1"]}`,
  `{"reserved":["1"],"home":["1"]}`,
  `{"weeks_to_trip":4}`,
  `{"choices":[{"work":"a","volume":"1"},{"work":"a","volume":"2"}]}`,
]

test "whichever screen is opened has the notice if the lists were lost, and only then" {
  set_time_limit(2m)
  address = each("/?query=water", "/?screen=series", "/?screen=pickup", "/?work=turnover", "/lost")
  tab = open_tab(address)
  expect not tab.is_visible(loss_notice)
  for text in unreadable_texts + [save_before_home] {
    save_text(tab, text, is_heard: false)
    tab.reload()
    expect tab.is_visible(loss_notice) == (text != save_before_home)
    if text == save_before_home { continue }

    tab.click("Dismiss")
    tab.reload()
    expect not tab.is_visible(loss_notice) and saved_text(tab) == text
  }
}

test "the notice outlasts saves and reloads, until it's dismissed in any tab" {
  tab = open_with_text("nonsense", "/?screen=pickup")
  for step in ["French", "Series"] {
    tab.click(step)
    expect tab.is_visible(loss_notice)
  }

  tab.reload()
  other = open_tab("/?screen=pickup")
  expect tab.is_visible(loss_notice) and other.is_visible(loss_notice)
  tab.click(each("Dismiss", "OK"))
  expect not tab.is_visible(loss_notice) and not other.is_visible(loss_notice)
  expect tab.is_checked("French") and unread_text(tab) == "nonsense"

  save_text(tab, "nonsense")
  tab.reload()
  expect tab.is_visible(loss_notice)
}

test "an open tab keeps its lists if the saved text goes bad, so it has no notice" {
  tab = open_with_text(save_before_home, "/?screen=pickup")
  save_text(tab, "nonsense", is_heard: each(true, false))
  tab.click("French")
  tab.reload()
  expect tab.texts(css(".supplied")) == ["Low Water"] and not tab.is_visible(loss_notice)
}

test "the notice works when nothing can be saved" {
  tab = open_blank_tab()
  save_text(tab, "nonsense")
  tab.set_storage_full(true)
  tab.visit("/?screen=pickup")
  tab.click("Dismiss")
  expect not tab.is_visible(loss_notice) and saved_text(tab) == "nonsense"
}

test "/index.html shows the catalog, or the screen that its query names" {
  tab = open_tab("/index.html")
  expect tab.count(css(".work")) == 40
  tab.visit("/index.html?screen=series")
  expect tab.is_visible("Where were you up to?")
}

test "/index.html shows what / does, whatever the query, and after a search and a reload" {
  set_time_limit(2m)
  query = each(
    "?screen=pickup",
    "?work=turnover",
    "?work=no-such-book",
    "?screen=series&unknown=1",
    "?query=Tide+%26+Office&scope=series",
  )

  (root, file) = (open_tab("/{query}"), open_tab("/index.html{query}"))

  // The first line is the address, which may spell a space as + or as %20.
  expect file.screen().lines()[1..] == root.screen().lines()[1..] and file.title() == root.title()
  if not query.contains("scope") { return }

  for tab in [root, file] {
    tab.type("Search", "ships")
    wait(1s)
    tab.reload()
  }

  expect file.value("Search") == "ships" and file.screen() == root.screen()
}

test "random use doesn't break the page" {
  set_time_limit(5m)
  tab = open_sample()
  tab.run_random_steps(120)
}
