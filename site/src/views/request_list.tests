import test_tabs { BrowserTab, css, open_blank_tab, open_tab }
import ../testing/saves { save_text }
import ../testing/steps { reserve, show, wait_for }

with test_tabs

const can_cancel = "Your list doesn’t need this copy, so you can cancel it."
const atlas = "The Complete Atlas, Hardback, 2022, at Central"
const bonded = "A Bonded Death, Hardback, 2009, at Central"
const guild: List<Text> = ["Here Be Nothing", "The Folded Coast", "True North, False North"]

// Gives each line's title, edition and wait.
fn lines(tab: BrowserTab) -> List<Text> {
  tab.texts(css(".request :is(strong, .edition, .days)")).chunks(3).map(parts => parts.join(", "))
}

fn credits(tab: BrowserTab) -> List<Text> { tab.texts(css(".supplied, .unneeded")) }

test "a reservation outlasts its work, and its branch is a stop until it's unticked" {
  tab = open_tab("/")
  at_millbrook: List<Text> = ["Unreserved, Paperback, 2015, at Millbrook, 13 days"]
  at_central = ["{bonded}, 5 days", "Unreserved, Hardback, 2014, at Central, 21 days"]
  wait_for(tab, ["Unreserved"])
  expect lines(tab) == at_millbrook
  wait_for(tab, ["A Bonded Death"])
  expect lines(tab) == at_central
  expect tab.is_visible("A reservation here is only your note. You must still ask the library.")

  reserve(tab, "A Bonded Death")
  for step in ["Catalog", "I’ve read it: A Bonded Death", "Reservations"] { tab.click(step) }
  expect tab.is_checked("I’ve reserved it: {bonded}")
  expect lines(tab) == at_central and credits(tab) == [can_cancel, "Unreserved"]
  expect tab.is_visible("1 work in 2 volumes, from 1 branch.")

  tab.click("I’ve reserved it: {bonded}")
  expect lines(tab) == at_millbrook
}

test "a reservation counts whatever is ticked, and goes home when it's collected" {
  tab = open_tab("/")
  wait_for(tab, guild)
  expect not tab.is_visible("Collected: {atlas}")
  reserve(tab, "The Complete Atlas")
  expect credits(tab) == [guild[0], guild[2]]
  show(tab, "pickup")
  expect tab.texts(css(".stop h2, .pick strong, .pick .edition"))
    == ["Central", "The Folded Coast", "Paperback, 2016"]
  expect tab.is_visible("20 of 40 works available now")
  expect tab.texts(css("#work-true-north-false-north .wait")) == ["About 11 days"]

  tab.click("Central")
  tab.reload()
  expect tab.is_visible("There’s nothing to collect today.")
  tab.click("Reservations")
  expect tab.is_checked("I’ve reserved it: {atlas}")
  expect lines(tab) == ["{atlas}, 11 days"] and credits(tab) == guild

  for step in ["Central", "Collected: {atlas}"] { tab.click(step) }
  expect tab.is_visible("There’s nothing to reserve.")
  show(tab, "pickup")
  expect tab.is_visible("There’s nothing to collect today.")
  expect tab.texts(css(".loan .supplied")) == guild

  for step in ["Returned: The Complete Atlas", "Reservations"] { tab.click(step) }
  expect not tab.is_checked("I’ve reserved it: {atlas}") and credits(tab) == [guild[0], guild[2]]
}

test "reservations stay when a new tick finds sooner copies, and say that they can be cancelled" {
  tab = open_tab("/")
  weather = "Weather Permitting, Hardback, 2025, at Central"
  titles: List<Text> = ["A Bonded Death", "Weather Permitting"]
  wait_for(tab, titles)
  for title in titles { reserve(tab, title) }
  expect lines(tab) == ["{bonded}, 5 days", "{weather}, 119 days"]

  tab.click("Large print")
  expect lines(tab) == [
    "{bonded}, 5 days",
    "Weather Permitting, Large print, 2025, at Millbrook, 31 days",
    "{weather}, 119 days",
  ]
  expect credits(tab) == [can_cancel, "Weather Permitting", can_cancel]
  expect tab.texts(css(".later .days")) == ["31 days", "119 days"]
  expect tab.texts(css(".request:has(:checked) .days")) == ["5 days", "119 days"]
  show(tab, "pickup")
  expect tab.texts(css(".stop h2, .pick strong, .pick .edition"))
    == ["Millbrook", "A Bonded Death", "Large print, 2010"]
}

test "ticking a box moves no line by a pixel, on a phone or a wide screen" {
  tab = open_blank_tab()
  width = each(320, 1280)
  if width == 320 { tab.add_touch_screen() }
  tab.resize(width, 2000)
  tab.visit("/")
  wait_for(tab, guild + ["A Bonded Death", "Soup, Mostly"])
  before = tab.bounding_boxes(css(".request, .request input"))
  for title in tab.texts(css(".request strong")) {
    reserve(tab, title)
    expect tab.bounding_boxes(css(".request, .request input")) == before
  }

  expect tab.count(css(".controls button")) == 3
}

test "a double click collects or cancels one reservation, and not the next one too" {
  tab = open_tab("/?screen=reservations")
  save_text(
    tab,
    `{"reserved":["a-bonded-death/hardback/2009/1","the-complete-atlas/hardback/2022/1"]}`,
  )

  // Asking about the layout moves the test to Chromium, where a click lands on whatever is there.
  expect not tab.overflows_horizontally(css("html"))
  tab.double_click(css(".request:first-child .controls {each("button", "input", "label")}"))
  expect lines(tab) == ["{atlas}, 11 days"]
}
