// Reads the brief's rules back from the screens, for the whole collection.
import test_tabs { BrowserTab, css, open_tab }
import ./collection/collection { library }
import ./rules/catalog { Branch, Format, Language }
import ./rules/choices { Choice }
import ./rules/ticks { Ticks }
import ./testing/raw_collection { free_copies, shortest_raw_wait, titles_on_shelves }
import ./testing/saves { open_with, profile_of, save }
import ./testing/steps { show, take_home }

with test_tabs

test "README.md's example goes as it's shown" {
  tab = open_tab("/")
  tab.type("Search", "tide office")
  for title in ["Low Water", "The Pilot’s Widow"] { tab.click("Add to list: {title}") }
  show(tab, "pickup")
  expect tab.texts(css("hgroup p, .stop h2, .stop h3, .pick strong"))
    == ["2 works in 1 volume, from 1 branch.", "Central", "Crime", "The Tide Office Omnibus"]

  take_home(tab, ["The Tide Office Omnibus"])
  expect tab.texts(css("main h2, .loan strong")) == ["At home", "The Tide Office Omnibus"]
  tab.click("Returned: The Tide Office Omnibus")
  expect not tab.is_visible("At home")
}

test "the screens keep the brief's rules for a reader who wants every work" {
  ticks = each(
    Ticks {},
    Ticks.everything(),
    Ticks { formats: [:large_print, :audiobook] },
    Ticks { languages: [:spanish, :polish] },
    Ticks { branches: [:orchard] },
    Ticks { branches: [] },
  )

  tab = open_tab("/")
  save(tab, profile_of(ticks, wanted: library.works.map(work => work.id)))
  expect tab.texts(css(".work h3")).sorted() == library.works.map(work => work.title).sorted()
  expect tab.texts(css(".group-now h3")).sorted() == titles_on_shelves(ticks)

  tab.visit("/?screen=pickup")
  expect tab.texts(css(".supplied")).sorted() == titles_on_shelves(ticks)
  expect tab.count(css(".supplied")) + tab.count(css(".not-today .work")) == 40
}

const choosy_readers = [
  Ticks { formats: [:large_print, :audiobook] },
  Ticks { languages: [:spanish, :polish] },
  Ticks { branches: [:orchard] },
  Ticks { formats: [:hardback], languages: [:english, :french], branches: [:central, :millbrook] },
]

test "the count and each +number agree with the raw collection" {
  ticks = choosy_readers[each(0..4)]
  (formats, languages, branches) = (ticks.formats, ticks.languages, ticks.branches)
  boxes = Format.all.map(
    it => ("{it.label}", Ticks { formats: formats + [it], languages, branches })
  )
    + Language.all.map(
      it => ("{it.label}", Ticks { formats, languages: languages + [it], branches })
    )
    + Branch.all.map(it => ("{it.label}", Ticks { formats, languages, branches: branches + [it] }))

  available = titles_on_shelves(ticks).size
  var expected = List<Text>()
  for (label, wider) in boxes {
    gain = titles_on_shelves(wider).size - available
    if gain > 0 { expected.extend([label, "+{gain}"]) }
  }

  tab = open_tab("/")
  save(tab, profile_of(ticks))
  expect tab.is_visible("{available} of 40 works available now")
  expect tab.texts(css(".tick:has(.gain) > *")) == expected
}

test "the cards are drawn in order of wait, each with its shortest, whatever the search" {
  ticks = choosy_readers[each(0..4)]
  (address, found) = each(("/", 40), ("/?query=mystery", 12))
  tab = open_tab(address)
  save(tab, profile_of(ticks))
  waits = tab.texts(css(".work h3")).map(title => shortest_raw_wait(title, ticks))
  expect waits.size == found and waits.is_sorted_by(days => days else Int.max_value())
  expect tab.texts(css(".work .wait")) == waits.map(wait => match wait {
    none => "No acceptable copy"
    some(0) => "Available now"
    some(1) => "Likely tomorrow"
    some(days) => "About {days} days"
  })
}

test "reserving every suggestion moves no line, and changes neither today's trip nor the catalog" {
  set_time_limit(5m)
  ticks = each(Ticks {}, Ticks.everything(), choosy_readers[3])
  tab = open_tab("/")
  save(tab, profile_of(ticks, wanted: library.works.map(work => work.id)))
  before = todays_figures(tab)

  tab.click("Reservations")
  for weeks in ["1 week", "3 weeks", "2 weeks"] {
    tab.type("My next trip is in", weeks)
    lines = tab.texts(css("main h2, .summary, .request > :first-child"))
    for title in tab.texts(css(".request:not(:has(:checked)) strong")) {
      tab.click(css(".controls input:not(:checked)[aria-label*=': {title},']"))
      expect tab.texts(css("main h2, .summary, .request > :first-child")) == lines
    }

    titles = library.works.map(work => work.title).sorted()
    expect tab.texts(css(".supplied")).sorted()
      == titles.filter(title => shortest_raw_wait(title, ticks) is some(days) and days > 0)
    expect tab.texts(css(".no-copy h3")).sorted()
      == titles.filter(title => shortest_raw_wait(title, ticks) is none)
  }

  expect tab.count(css(".controls :checked")) >= 5 and todays_figures(tab) == before
}

fn todays_figures(tab: BrowserTab) -> List<Text> {
  tab.visit("/")
  catalog = tab.texts(css("main h2, .work h3, .getting, .tally, .gain"))
  tab.visit("/?screen=pickup")
  catalog + tab.texts(css("hgroup p, .stop, .not-today h3"))
}

test "a choice for every work loses none, and changes neither the catalog nor the suggestions" {
  set_time_limit(5m)
  (ticks, is_reversed) = (each(Ticks {}, Ticks.everything()), each(false, true))
  var saved = profile_of(ticks, wanted: library.works.map(work => work.id))
  tab = open_with(saved, "/")
  before = other_screens(tab)

  volumes = free_copies(Ticks.everything())
  for volume in if is_reversed { volumes.reversed() } else { volumes } {
    for work in volume.edition.works { saved.choose_copy(Choice { work, volume: volume.id }) }
  }

  save(tab, saved)
  expect other_screens(tab) == before
  tab.visit("/?screen=pickup")
  expect tab.texts(css(".supplied")).sorted() == titles_on_shelves(ticks)
  expect tab.count(css(".pick:not(:has(.supplied))")) == 0 and tab.count(css(".chosen")) >= 5
}

fn other_screens(tab: BrowserTab) -> List<Text> {
  ["/", "/?screen=series", "/?screen=reservations"].map(address => {
    tab.visit(address)
    tab.screen()
  })
}
