import json
import test_tabs { css, open_tab }
import ./collection/collection { library }
import ./profile { Profile }
import ./rules/ticks { Ticks }

with test_tabs

// This works the answer out from the raw collection, without any of the rules' code.
fn titles_on_shelves(ticks: Ticks) -> List<Text> {
  free = library.volumes.filter(volume => {
    volume.whereabouts == :on_shelf
      and volume.reservations == 0
      and ticks.branches.has(volume.branch)
      and ticks.formats.has(volume.edition.format)
      and ticks.languages.has(volume.edition.language)
  })

  works = library.works.filter(work => free.any(volume => volume.edition.works.has(work.id)))
  works.map(work => work.title).sorted()
}

test "the screens keep the brief's rules for a reader who wants every work" {
  ticks = each(
    Ticks {},
    Ticks.everything(),
    Ticks { formats: [:large_print, :audiobook] },
    Ticks { languages: [:spanish, :polish] },
    Ticks { branches: [:orchard] },
    Ticks { branches: [] },
  )

  tab = open_tab("/")
  tab.store(:local, "profile", json.encode(Profile {
    ticks,
    wanted: library.works.map(work => work.id),
  }))

  expect tab.texts(css(".work h3")).sorted() == library.works.map(work => work.title).sorted()
  expect tab.texts(css(".group-now h3")).sorted() == titles_on_shelves(ticks)

  tab.visit("/?screen=pickup")
  expect tab.texts(css(".supplied")).sorted() == titles_on_shelves(ticks)
  expect tab.count(css(".supplied")) + tab.count(css(".not-today .work")) == 40
}

test "every screen fits a phone and a tablet" {
  set_time_limit(120s)
  tab = open_tab("/?screen=pickup")
  tab.resize(each(340, 740), 800)
  tab.click("Try a sample list")
  for address in ["/", "/?screen=series", "/?screen=pickup", "/?work=the-salt-ledger"] {
    tab.visit(address)
    expect not tab.overflows_horizontally(css("html"))
  }
}

test "a saved profile that can't be read gives a fresh start" {
  tab = open_tab("/")
  tab.store(:local, "profile", "not json")
  tab.reload()
  expect tab.is_visible("20 of 40 works available now")
}

test "random use doesn't break the page" {
  set_time_limit(5m)
  tab = open_tab("/?screen=pickup")
  tab.click("Try a sample list")
  tab.run_random_steps(120)
}
