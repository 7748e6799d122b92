import test_tabs { css, open_tab, wait }
import ./testing/steps { open_sample }

with test_tabs

test "/index.html shows the catalog, or the screen that its query names" {
  tab = open_tab("/index.html")
  expect tab.count(css(".work")) == 40
  tab.visit("/index.html?screen=series")
  expect tab.is_visible("Where were you up to?")
}

test "/index.html shows what / does, whatever the query, and after a search and a reload" {
  set_time_limit(2m)
  query = each(
    "?screen=pickup",
    "?work=turnover",
    "?work=no-such-book",
    "?screen=series&unknown=1",
    "?query=Tide+%26+Office&scope=series",
  )

  (root, file) = (open_tab("/{query}"), open_tab("/index.html{query}"))

  // The first line is the address, which may spell a space as + or as %20.
  expect file.screen().lines()[1..] == root.screen().lines()[1..] and file.title() == root.title()
  if not query.contains("scope") { return }

  for tab in [root, file] {
    tab.type("Search", "ships")
    wait(1s)
    tab.reload()
  }

  expect file.value("Search") == "ships" and file.screen() == root.screen()
}

test "a wrong address leads back to the catalog" {
  tab = open_tab(each("/?work=no-such-book", "/no-such-screen"))
  tab.click("Browse the catalog")
  expect tab.count(css(".work")) == 40
}

test "random use doesn't break the page" {
  set_time_limit(5m)
  tab = open_sample()
  tab.run_random_steps(120)
}
