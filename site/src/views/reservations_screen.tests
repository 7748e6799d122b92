import clock { FakeClock }
import test_tabs { css, open_blank_tab, open_tab }
import ../testing/saves { save_text }
import ../testing/steps { reservations, reserve, wait_for, want }

with test_tabs

const weeks_to_trip = "My next trip is in"

const january_8_2027 = 1_799_409_600_000

test "one omnibus is for two works, if it's in time" with Clock = FakeClock { ms: january_8_2027 } {
  tab = open_blank_tab()
  tab.set_language("en-GB")
  tab.visit("/")
  wait_for(tab, ["Here Be Nothing", "True North, False North"])
  expect tab.texts(css(".date, .expected")) == ["On 29 January 2027", "around 19 January 2027"]
  expect reservations(tab) == [
    "Your next trip",
    "2 works in 1 volume, from 1 branch.",
    "The Complete Atlas",
    "Hardback, 2022, at Central",
    "11 days",
    "Here Be Nothing",
    "True North, False North",
    "Here Be Nothing comes 10 days later than it could.",
  ]

  tab.type(weeks_to_trip, "1 week")
  expect tab.texts(css(".date, .expected"))
    == ["On 15 January 2027", "around 9 January 2027", "around 19 January 2027"]
  expect reservations(tab) == [
    "Your next trip", "1 work in 1 volume, from 1 branch.",
    "Here Be Nothing", "Hardback, 2013, at Central", "1 day", "Here Be Nothing",
    "Later",
    "The Complete Atlas", "Hardback, 2022, at Central", "11 days", "True North, False North",
  ]
}

test "a slower copy saves a stop, and the other works come later or have no acceptable copy" {
  tab = open_tab("/")
  (marrows, minutes) = ("Death Among the Marrows", "Minutes of the Previous Meeting")
  wait_for(tab, [marrows, minutes, "Soup, Mostly", "What the Furnace Kept"])
  tab.type(weeks_to_trip, "2 weeks")
  expect reservations(tab) == [
    "Your next trip",
    "2 works in 2 volumes, from 1 branch.",
    minutes,
    "Hardback, 2019, at Millbrook",
    "7 days",
    minutes,
    marrows,
    "Paperback, 1989, at Millbrook",
    "14 days",
    marrows,
    "Death Among the Marrows comes 7 days later than it could.",
    "Later",
    "Soup, Mostly",
    "Hardback, 2023, at Central",
    "48 days",
    "Soup, Mostly",
    "No acceptable copy",
  ]
  expect tab.texts(css(".no-copy h3, .sooner"))
    == ["What the Furnace Kept", "No wait if you tick Spanish"]

  tab.type(weeks_to_trip, "1 week")
  expect tab.texts(css(".next-trip :is(.summary, h3, strong, .edition)")) == [
    "2 works in 2 volumes, from 2 branches.",
    "Central", marrows, "Hardback, 1957, at Central",
    "Millbrook", minutes, "Hardback, 2019, at Millbrook",
  ]
}

test "there's nothing to reserve until a work is not for today, and the pickup list links here" {
  tab = open_tab("/?screen=reservations")
  save_text(tab, each("\{}", `{"wanted":["gone","turnover"],"reserved":["lost"]}`))
  expect reservations(tab) == ["There’s nothing to reserve."]

  want(tab, ["What the Furnace Kept"])
  tab.click("See what to reserve")
  expect tab.address() == "/?screen=reservations" and tab.title() == "Reservations"
  expect reservations(tab) == ["No acceptable copy"]
}

test "the weeks to the next trip are saved, and shared between tabs" {
  (tab, other) = (open_tab("/?screen=reservations"), open_tab("/?screen=reservations"))
  tab.type(weeks_to_trip, "2 weeks")
  tab.reload()
  expect tab.value(weeks_to_trip) == "2" and other.value(weeks_to_trip) == "2"
}

test "a printout has every section and says what's reserved, but has none of the controls" {
  tab = open_tab("/")
  wait_for(tab, ["A Bonded Death", "Soup, Mostly", "What the Furnace Kept"])
  reserve(tab, "Soup, Mostly")
  on_screen = reservations(tab)
  expect tab.is_visible("Print") and not tab.is_visible("To reserve")

  tab.set_printing(true)
  expect reservations(tab) == on_screen
    and tab.texts(css(".no-copy h3")) == ["What the Furnace Kept"]
  expect tab.texts(css(".on-paper")) == ["To reserve", "Already reserved"]
  expect not tab.is_visible(css("button, input, select, label, nav"))
}
