import test_tabs { css, open_tab }
import ../testing/steps { open_work, show, take_home, toggle_choice, trip, want }
import ../testing/words { ferry, ferry_hardback, ferry_paperback, omnibus, one_volume }

with test_tabs

test "the copies that could be taken today have a box, and one choice replaces another" {
  tab = open_tab("/")
  open_work(tab, ferry)
  expect tab.count(css("tbody tr")) == 5
  expect tab.texts(css("tr:has(.choice) :is(.edition, .branch)"))
    == ["Hardback, 2016", "Saltgate", "Paperback, 2017", "Central"]
  expect tab.texts(css(".choice")) == ["Take this copy", "Take this copy"]

  tab.click(ferry_paperback)
  expect tab.is_visible("On my list: {ferry}")
  expect trip(tab) == "{one_volume} | Central | Paperback, 2017 | Your choice | {ferry}"

  toggle_choice(tab, ferry, ferry_hardback)
  expect tab.is_checked(ferry_hardback) and not tab.is_checked(ferry_paperback)
  expect trip(tab) == "{one_volume} | Saltgate | Hardback, 2016 | Your choice | {ferry}"
}

test "a choice may add a stop, is saved and shared, and leaves its work listed when it's cleared" {
  (tab, other) = (open_tab("/"), open_tab("/?screen=pickup"))
  want(tab, [ferry, "Islands That Weren’t"])
  before = trip(tab)
  expect before.starts_with("2 works in 2 volumes, from 1 branch. | Central |")

  toggle_choice(tab, ferry, ferry_hardback)
  chosen = trip(tab)
  expect tab.is_visible("2 works in 2 volumes, from 2 branches.")
  expect tab.texts(css(".pick:has(.chosen) strong")) == ["{ferry}"]
  tab.reload()
  expect trip(tab) == chosen and trip(other) == chosen

  toggle_choice(tab, ferry, ferry_hardback)
  expect trip(tab) == before and trip(other) == before and not tab.is_visible("Your choice")
}

test "the rest of the trip follows a chosen copy to its branch" {
  tab = open_tab("/")
  want(tab, [ferry, "The Vicar Regrets"])
  expect tab.texts(css(".stop h2")) == ["Saltgate"]

  toggle_choice(tab, ferry, ferry_paperback)
  expect trip(tab)
    == "2 works in 2 volumes, from 1 branch. | Central"
      + " | Hardback, 1979 | The Vicar Regrets | Paperback, 2017 | Your choice | {ferry}"
  expect tab.is_visible("Three for a Winter Night")
}

test "an omnibus is chosen for one work alone, and the catalog offers what it did" {
  tab = open_tab("/")
  figures = css("main h2, .work h3, .getting, .tally, .gain")
  catalog = tab.texts(figures)
  want(tab, ["The Pilot’s Widow"])
  expect trip(tab) == "{one_volume} | Millbrook | Paperback, 2004 | The Pilot’s Widow"

  toggle_choice(tab, "The Pilot’s Widow", omnibus)
  expect tab.is_visible("Paperback at Millbrook") and tab.is_visible("20 of 40 works available now")
  expect trip(tab) == "{one_volume} | Central | Paperback, 2008 | Your choice | The Pilot’s Widow"
  tab.click("Catalog")
  expect tab.texts(figures) == catalog
  open_work(tab, "Low Water")
  expect not tab.is_checked(omnibus)
}

test "a choice doesn't count while its copy isn't acceptable, but keeps its box" {
  tab = open_tab("/")
  toggle_choice(tab, ferry, ferry_hardback)
  tab.click("Saltgate")
  expect tab.is_checked(ferry_hardback)
  expect trip(tab) == "{one_volume} | Central | Paperback, 2017 | {ferry}"
  expect tab.count(css(".left-out")) == 0
  tab.click("Saltgate")
  expect trip(tab) == "{one_volume} | Saltgate | Hardback, 2016 | Your choice | {ferry}"
}

test "clearing a choice that doesn't count takes its box away, and leaves the focus in its row" {
  tab = open_tab("/")
  toggle_choice(tab, ferry, ferry_hardback)
  tab.click("Saltgate")
  tab.click(ferry_hardback)
  expect not tab.is_visible(ferry_hardback) and tab.is_visible("On my list: {ferry}")
  expect tab.texts(css(".cell:focus")) == ["Hardback, 2016"]
}

test "a choice outlasts a mark, and counts again after Undo" {
  tab = open_tab("/")
  toggle_choice(tab, ferry, ferry_paperback)
  tab.click("I’ve read it: {ferry}")
  expect tab.is_checked(ferry_paperback) and trip(tab) == "There’s nothing to collect today."
  tab.click("Undo")
  expect trip(tab) == "{one_volume} | Central | Paperback, 2017 | Your choice | {ferry}"
}

test "a chosen copy is printed as such, goes in the bag and home, and is still chosen after that" {
  tab = open_tab("/")
  toggle_choice(tab, ferry, ferry_paperback)
  before = trip(tab)
  tab.set_printing(true)
  expect tab.is_visible("Your choice")
  tab.set_printing(false)

  tab.click("In my bag: {ferry}")
  expect tab.is_checked("In my bag: {ferry}") and trip(tab) == before
  tab.click("Finish this trip")
  expect trip(tab) == "There’s nothing to collect today."
  tab.click("Returned: {ferry}")
  expect trip(tab) == before
}

test "clearing the choice of a copy at home takes its box away, and leaves the focus in its row" {
  tab = open_tab("/")
  toggle_choice(tab, ferry, ferry_paperback)
  show(tab, "pickup")
  take_home(tab, [ferry])
  toggle_choice(tab, ferry, ferry_paperback)
  expect not tab.is_visible(ferry_paperback)
    and tab.texts(css(".cell:focus")) == ["Paperback, 2017"]
}

test "a chosen copy that's credited with another work alone is still marked, and has no notice" {
  (tab, heron) = (open_tab("/"), "The Heron’s Hours")
  for box in ["Audiobook", "Orchard Hill"] { tab.click(box) }
  want(tab, [heron])
  expect tab.texts(css(".pick .edition"))[0].starts_with("Audiobook")
  tab.click("In my bag: {heron}")
  want(tab, ["A Year of Mud"])
  toggle_choice(tab, heron, css("input[aria-label$='Inside The Estuary Notebooks']"))

  show(tab, "pickup")
  expect tab.is_visible("2 works in 2 volumes, from 2 branches.")
  expect tab.texts(css(".pick:has(.chosen) :is(strong, .chosen, .supplied)"))
    == ["The Estuary Notebooks", "Your choice", "A Year of Mud"]
  expect tab.count(css(".left-out")) == 0
}
