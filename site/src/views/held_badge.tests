import test_tabs { css, open_tab }
import ./steps { take_home, want }

with test_tabs

test "every work in a volume at home says so, wanted or not, and whatever is ticked" {
  tab = open_tab("/")
  want(tab, ["Low Water"])
  take_home(tab, ["The Tide Office Omnibus"])
  for step in ["Central", "Paperback", "Catalog"] { tab.click(step) }
  tab.reload()
  expect tab.texts(css(".work:has(.held) h3")).sorted()
    == ["Low Water", "The Pilot’s Widow", "The Salt Ledger"]
  expect tab.texts(css(".held")) == ["At home", "At home", "At home"]
}

test "home comes before the bag, and neither changes the catalog's waits, order or counts" {
  tab = open_tab("/")
  figures = css("main h2, .work h3, .getting, .tally, .gain")
  before = tab.texts(figures)
  want(tab, ["A Long Way to Morning", "The Orchard Deck", "Turnover"])
  take_home(tab, ["The Slow Ships: Outbound"])
  tab.click("In my bag: The Slow Ships: Midway")
  tab.click("Catalog")
  expect tab.texts(figures) == before
  expect tab.texts(css(".work:has(.held) h3, .held")) == [
    "A Long Way to Morning",
    "At home",
    "The Orchard Deck",
    "At home",
    "Turnover",
    "In your bag",
  ]

  for (id, words) in [
    ("the-orchard-deck", "At home"), ("turnover", "In your bag"), ("low-water", ""),
  ] {
    tab.visit("/?work={id}")
    expect tab.texts(css(".held")).join("") == words
  }
}
