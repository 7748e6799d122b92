import random
import test_tabs { css, open_tab }
import ../collection/collection { library }
import ../testing/saves { draw_list, replace_list, saved_in }
import ../testing/steps { open_sample, want }

with test_tabs

test "an empty list has nothing to collect" {
  tab = open_tab("/?screen=pickup")
  expect tab.is_visible("There’s nothing to collect today.") and tab.count(css(".count")) == 0
}

test "the sample list is collected branch by branch, and shelf by shelf" {
  tab = open_sample()
  expect tab.is_visible("9 works in 5 volumes, from 2 branches.")
  expect tab.texts(css(".count")) == ["10"]
  expect tab.texts(css(".stop h2, .stop h3, .pick strong")) == [
    "Central",
    "Fiction",
    "Three for a Winter Night",
    "Crime",
    "The Tide Office Omnibus",
    "Nonfiction",
    "Islands That Weren’t",
    "Millbrook",
    "SF & fantasy",
    "The Slow Ships: Midway",
    "Nonfiction",
    "Too Many Zucchini",
  ]
  expect tab.texts(css(".mark")) == ["ANT", "MAR", "VOS", "AKI", "CAR"]
  expect tab.texts(css(".pick .edition"))[..2] == ["Hardback, 1979", "Paperback, 2008"]
  expect tab.texts(css(".not-today h3, .not-today .wait")) == ["A Bonded Death", "About 5 days"]
}

test "an omnibus replaces a single volume once it covers that work too" {
  tab = open_tab("/")
  want(tab, ["The Pilot’s Widow"])
  expect tab.texts(css(".stop h2, .pick strong")) == ["Millbrook", "The Pilot’s Widow"]
  want(tab, ["Low Water"])
  expect tab.texts(css(".pick strong, .supplied"))
    == ["The Tide Office Omnibus", "Low Water", "The Pilot’s Widow"]
  tab.click("Take Low Water off my list")
  expect tab.texts(css(".pick strong")) == ["The Pilot’s Widow"]
}

test "a work that two omnibuses share is listed under one of them" {
  tab = open_tab("/")
  want(tab, ["A Long Way to Morning", "The Orchard Deck", "Turnover"])
  expect tab.is_visible("3 works in 2 volumes, from 1 branch.")
  expect tab.texts(css(".supplied")).sorted()
    == ["A Long Way to Morning", "The Orchard Deck", "Turnover"]
}

test "the list follows the ticks" {
  tab = open_sample()
  tab.click("tick Large print")
  expect tab.is_visible("10 works in 6 volumes, from 2 branches.")
  expect tab.count(css(".not-today")) == 0
  tab.click("Millbrook")
  expect tab.is_visible("6 works in 3 volumes, from 1 branch.")
}

test "a volume in the bag keeps its work, until an omnibus joins it there" {
  tab = open_tab("/")
  want(tab, ["The Pilot’s Widow"])
  tab.click("In my bag: The Pilot’s Widow")
  want(tab, ["Low Water"])
  tab.reload()
  expect tab.is_checked("In my bag: The Pilot’s Widow")
  expect tab.texts(css(".pick strong, .supplied"))
    == ["The Tide Office Omnibus", "Low Water", "The Pilot’s Widow", "The Pilot’s Widow"]

  tab.click("In my bag: The Tide Office Omnibus")
  expect tab.is_visible("The rest of your bag covers this, so you can put it back.")
  tab.click("In my bag: The Pilot’s Widow")
  expect tab.texts(css(".pick strong")) == ["The Tide Office Omnibus"]
}

test "a volume stays in the bag once its work is read, and covers one that's added later" {
  tab = open_tab("/")
  want(tab, ["Low Water"])
  tab.click("In my bag: The Tide Office Omnibus")
  tab.click("I’ve read the 1 work in my bag")
  expect tab.is_checked("In my bag: The Tide Office Omnibus")
  expect tab.texts(css(".stop h2, .supplies")) == ["Central", "Nothing on your list needs this."]

  want(tab, ["The Pilot’s Widow"])
  expect tab.texts(css(".stop h2, .taken strong, .supplied"))
    == ["Central", "The Tide Office Omnibus", "The Pilot’s Widow"]
  expect tab.is_visible("1 work in 1 volume, from 1 branch.")
}

test "the floor plans count what's left on each shelf, and turn at the furthest one" {
  tab = open_sample()
  tab.click("tick Large print")
  tab.click("In my bag: The Tide Office Omnibus")
  expect tab.texts(css(".visited text")) == [
    "Fiction", "1", "Crime", "✓", "Nonfiction", "1", "SF & fantasy", "1", "Nonfiction", "1",
    "Large print", "1",
  ]

  tab.click("Millbrook")
  expect tab.attribute(css(".route"), "d") == "M130 196V30H170V196"
  tab.click("Take Islands That Weren’t off my list")
  expect tab.attribute(css(".route"), "d") == "M130 196V114H170V196"
}

test "a printout has the list, and none of the controls" {
  tab = open_sample()
  expect tab.is_visible("Print") and tab.is_visible("Tick everything")
  tab.set_printing(true)
  expect tab.is_visible("The Tide Office Omnibus")
  expect not tab.is_visible("Print") and not tab.is_visible("Tick everything")
}

test "a floor plan counts down one shelf, and reaches the shelves on the way back" {
  tab = open_tab("/")
  want(tab, ["Monsoon Timetable", "The Vicar Regrets", "One Left Boot"])
  expect tab.texts(css(".visited text")) == ["Crime", "2", "Children", "1"]
  expect tab.attribute(css(".route"), "d") == "M130 196V72H170V196"
  tab.click("In my bag: Monsoon Timetable")
  expect tab.texts(css(".visited text")) == ["Crime", "1", "Children", "1"]
}

test "the bag's branch is a stop until the trip is finished" {
  tab = open_tab("/")
  want(tab, ["Too Many Zucchini"])
  tab.click("In my bag: Too Many Zucchini")
  want(tab, ["The Pilot’s Widow", "Islands That Weren’t"])
  expect tab.is_visible("3 works in 3 volumes, from 2 branches.")

  tab.click("Finish this trip")
  expect tab.is_visible("2 works in 2 volumes, from 1 branch.")
  expect tab.texts(css(".stop h2, .pick strong"))
    == ["Central", "The Tide Office Omnibus", "Islands That Weren’t"]
  expect tab.texts(css(".pick .edition"))[1].starts_with("Hardback")
}

test "after any trips, the next is what a new reader's would be for the works not yet borrowed" {
  set_time_limit(2m)
  (tab, newcomer) = (open_tab("/?screen=pickup"), open_tab("/?screen=pickup", browser: "new"))
  trip = css("hgroup p, .stop h2, .visited text, .pick")
  var borrowed = List<WorkId>(), rng = random.new(each(1, 2, 3))
  for _ in 0..6 {
    wanted = draw_list(edit rng)
    replace_list(tab, wanted)
    replace_list(newcomer, wanted.filter(work => not borrowed.has(work)))
    expect tab.texts(trip) == newcomer.texts(trip)

    for title in tab.texts(css(".pick strong")) { tab.click("In my bag: {title}") }
    bag = saved_in(tab).bag
    borrowed += library.volumes.filter(it => bag.has(it.id)).flat_map(it => it.edition.works)
    if not bag.is_empty() { tab.click("Finish this trip") }
  }
}
