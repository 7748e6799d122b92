import test_tabs { css, open_tab }

with test_tabs

test "each work appears once, however many editions contain it" {
  titles = open_tab("/").texts(css(".work h3"))
  expect titles.size == 40 and Set.of(titles).size == 40
}

test "works are grouped by their waits" {
  expect open_tab("/").texts(css("main h2")) == [
    "Available now 20 works",
    "Within a week 8 works",
    "Within a month 6 works",
    "A longer wait 5 works",
    "No copy fits your ticks 1 work",
  ]
}

test "the shorter waits are in order" {
  tab = open_tab("/")
  expect tab.texts(css(".group-week h3")) == [
    "Here Be Nothing",
    "Please Hold",
    "The Night Mail to Hubli",
    "Magpie Gives It Back",
    "A Bonded Death",
    "The Color of Cobalt",
    "Death Among the Marrows",
    "Minutes of the Previous Meeting",
  ]
  expect tab.texts(css(".group-week .wait"))[..2] == ["Likely tomorrow", "Likely tomorrow"]
  expect tab.texts(css(".group-week .wait, .group-month .wait"))[2..]
    == [3, 4, 5, 6, 7, 7, 9, 10, 11, 13, 16, 24].map(days => "About {days} days")
}

test "the longest waits allow three weeks for each reader ahead" {
  tab = open_tab("/")
  expect tab.texts(css(".group-later h3")) == [
    "The Same Time Everywhere",
    "Nobody’s Trombone",
    "Soup, Mostly",
    "Landfall, Eventually",
    "Weather Permitting",
  ]
  expect tab.texts(css(".group-later .wait"))
    == [33, 40, 48, 78, 119].map(days => "About {days} days")

  // Another copy of Landfall is due sooner, but it has a longer queue.
  expect tab.texts(css(".group-later .source"))[3] == "Hardback at Saltgate"
  expect tab.texts(css(".group-later .reason"))[3] == "Due in 15 days, 3 readers ahead"
}

test "a work whose own editions are all out is found inside an omnibus" {
  tab = open_tab("/")
  expect tab.texts(css(".group-now h3"))[0] == "The Salt Ledger"
  expect tab.texts(css(".group-now .work:first-child .offer > *"))
    == ["Available now", "Paperback at Central", "Inside The Tide Office Omnibus"]
}
