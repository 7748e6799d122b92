import test_tabs { css, open_tab }
import ../testing/saves { save_text }
import ../testing/steps { reserve, take_home, wait_for, want }

with test_tabs

test "every work in a volume at home says so, wanted or not, and whatever is ticked" {
  tab = open_tab("/")
  want(tab, ["Low Water"])
  take_home(tab, ["The Tide Office Omnibus"])
  for step in ["Central", "Paperback", "Catalog"] { tab.click(step) }
  tab.reload()
  expect tab.texts(css(".work:has(.held) h3")).sorted()
    == ["Low Water", "The Pilot’s Widow", "The Salt Ledger"]
  expect tab.texts(css(".held")) == ["At home", "At home", "At home"]
}

test "home comes before the bag, and neither changes the catalog's waits, order or counts" {
  tab = open_tab("/")
  figures = css("main h2, .work h3, .getting, .tally, .gain")
  before = tab.texts(figures)
  want(tab, ["A Long Way to Morning", "The Orchard Deck", "Turnover"])
  take_home(tab, ["The Slow Ships: Outbound"])
  tab.click("In my bag: The Slow Ships: Midway")
  tab.click("Catalog")
  expect tab.texts(figures) == before
  expect tab.texts(css(".work:has(.held) h3, .held")) == [
    "A Long Way to Morning",
    "At home",
    "The Orchard Deck",
    "At home",
    "Turnover",
    "In your bag",
  ]

  // A work's own badge is followed by that of its series' next unread book.
  for (id, words) in [
    ("the-orchard-deck", "At home, At home"),
    ("turnover", "In your bag, At home"),
    ("low-water", ""),
  ] {
    tab.visit("/?work={id}")
    expect tab.texts(css(".held")).join(", ") == words
  }
}

test "every work in a reservation says so, and so does the next unread book, until it's collected" {
  tab = open_tab("/")
  guild: List<Text> = ["Here Be Nothing", "The Folded Coast", "True North, False North"]
  wait_for(tab, guild[each(0, 2)..])
  reserve(tab, "The Complete Atlas")
  tab.click("Catalog")
  expect tab.texts(css(".work:has(.held) h3")).sorted() == guild
  expect tab.count(css(".held", text: "Reserved by you")) == 3

  next_unread = css(".up-next:has(.held) :is(h3, .held)")
  tab.click("Series")
  expect tab.texts(next_unread) == ["Here Be Nothing", "Reserved by you"]
  for step in ["Reservations", css(".controls button"), "Series"] { tab.click(step) }
  expect tab.texts(next_unread) == ["Here Be Nothing", "At home"]
}

test "home and the bag come before a reservation" {
  (place, words) = each(("home", "At home"), ("bag", "In your bag"))
  saved = `{"reserved":["the-salt-ledger/hardback/1998/1"],`
    + `"PLACE":["the-tide-office-omnibus/paperback/2008/1"]}`
  tab = open_tab("/?work=the-salt-ledger")
  save_text(tab, saved.replace("PLACE", place))
  expect tab.texts(css(".held")) == [words, words]
}
