// Checks that the screens fit small windows. test/large_type.py does that with large type.
import test_tabs { css, open_tab }
import text_search
import ./collection/collection { library }
import ./profile { Profile }
import ./rules/ticks { Ticks }
import ./testing/raw_collection { free_copies }
import ./testing/saves { open_with, profile_of, save }

with test_tabs

test "every screen fits a phone and a tablet" {
  set_time_limit(120s)
  tab = open_tab("/?screen=pickup")
  tab.resize(each(340, 740), 800)
  tab.click("Try a sample list")
  for address in [
    "/", "/?screen=series", "/?screen=pickup", "/?screen=reservations", "/?work=the-salt-ledger",
  ] {
    tab.visit(address)
    expect not tab.overflows_horizontally(css("html"))
  }
}

test "every work's table has a box for each free copy, under a name of its own, and fits a phone" {
  set_time_limit(5m)
  ticks = Ticks.everything()
  tab = open_tab("/")
  save(tab, profile_of(ticks))
  tab.resize(320, 800)
  for work in library.works {
    tab.visit("/?work={work.id}")
    free = free_copies(ticks).filter(volume => volume.edition.works.has(work.id))
    expect tab.count(css(".copies input")) == free.size
    names = List.filled_by(free.size, i => {
      tab.attribute(css("tbody tr:nth-child({i + 1}) input"), "aria-label")
        else panic("it has no name")
    })

    expect Set.of(names).size == free.size
    expect not tab.overflows_horizontally(css("html, .copies, .choice"))
  }
}

test "a reader can reserve the whole collection, and that and the navigation fit a phone" {
  set_time_limit(120s)
  var saved = Profile()
  saved.wanted = library.works.map(work => work.id)
  saved.ticks.branches = []
  for volume in library.volumes { saved.set_reserved(volume.id, true) }

  tab = open_with(saved, "/?screen=reservations")
  tab.resize(320, 800)
  expect tab.count(css(".request")) == library.volumes.size
  expect tab.texts(css(".supplied")).sorted() == library.works.map(work => work.title).sorted()
  expect not tab.overflows_horizontally(css("html, .request"))
  links = tab.bounding_boxes(css("nav a"))
  expect links.size == 4 and links.all(link => link.x >= 0.0 and link.x + link.width <= 320.0)
}

test "a reader can hold the whole collection, and that fits a phone" {
  set_time_limit(120s)
  var saved = Profile()
  saved.wanted = library.works.map(work => work.id)
  for i, volume in library.volumes {
    saved.set_in_bag(volume.id, true)
    if i == library.volumes.size / 2 { saved.finish_trip() }
  }

  tab = open_with(saved, "/?screen=pickup")
  tab.resize(320, 800)
  expect tab.is_visible("I’ve read the 40 works in my bag and at home")
  expect not tab.overflows_horizontally(css("main"))

  tab.click("Finish this trip")
  titles = library.volumes.map(volume => volume.edition.title)
  expect tab.texts(css(".loan strong")) == titles.sorted_by(title => text_search.fold(title))
  expect tab.texts(css(".supplied")).sorted() == library.works.map(work => work.title).sorted()
  expect tab.is_visible("The rest of what’s at home covers this.")
}

test "a long word in any part of the address fits a phone" {
  set_time_limit(120s)
  tab = open_tab("/")
  tab.resize(340, 800)
  for start in ["/", "/?screen=", "/?work=", "/?scope=", "/?query=", "/?scope=subject&query="] {
    tab.visit(start + "w".repeat(200))
    expect not tab.overflows_horizontally(css("html"))
  }
}
