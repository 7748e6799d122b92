import random
import test_tabs { BrowserTab, css, open_tab }
import ../collection/collection { library }
import ../profile { Profile }
import ../testing/saves { save }
import ../testing/steps { open_work, reserve, show, take_home, toggle_choice, trip, wait_for, want }
import ../testing/words { ferry, ferry_hardback, ferry_paperback, omnibus, one_volume, widow }

with test_tabs

test "the copies that could be taken today have a box, and one choice replaces another" {
  tab = open_tab("/")
  open_work(tab, ferry)
  expect tab.count(css("tbody tr")) == 5
  expect tab.texts(css("tr:has(.choice) :is(.edition, .branch)"))
    == ["Hardback, 2016", "Saltgate", "Paperback, 2017", "Central"]
  expect tab.texts(css(".choice")) == ["Take this copy", "Take this copy"]

  tab.click(ferry_paperback)
  expect tab.is_visible("On my list: {ferry}")
  expect trip(tab) == "{one_volume} | Central | Paperback, 2017 | Your choice | {ferry}"

  toggle_choice(tab, ferry, ferry_hardback)
  expect tab.is_checked(ferry_hardback) and not tab.is_checked(ferry_paperback)
  expect trip(tab) == "{one_volume} | Saltgate | Hardback, 2016 | Your choice | {ferry}"
}

test "a choice may add a stop, is saved and shared, and leaves its work listed when it's cleared" {
  (tab, other) = (open_tab("/"), open_tab("/?screen=pickup"))
  want(tab, [ferry, "Islands That Weren’t"])
  before = trip(tab)
  expect before.starts_with("2 works in 2 volumes, from 1 branch. | Central |")

  toggle_choice(tab, ferry, ferry_hardback)
  chosen = trip(tab)
  expect tab.is_visible("2 works in 2 volumes, from 2 branches.")
  expect tab.texts(css(".pick:has(.chosen) strong")) == ["{ferry}"]
  tab.reload()
  expect trip(tab) == chosen and trip(other) == chosen

  toggle_choice(tab, ferry, ferry_hardback)
  expect trip(tab) == before and trip(other) == before and not tab.is_visible("Your choice")
}

test "the rest of the trip follows a chosen copy to its branch" {
  tab = open_tab("/")
  want(tab, [ferry, "The Vicar Regrets"])
  expect tab.texts(css(".stop h2")) == ["Saltgate"]

  toggle_choice(tab, ferry, ferry_paperback)
  expect trip(tab)
    == "2 works in 2 volumes, from 1 branch. | Central"
      + " | Hardback, 1979 | The Vicar Regrets | Paperback, 2017 | Your choice | {ferry}"
  expect tab.is_visible("Three for a Winter Night")
}

test "an omnibus is chosen for one work alone, and the catalog offers what it did" {
  tab = open_tab("/")
  figures = css("main h2, .work h3, .getting, .tally, .gain")
  catalog = tab.texts(figures)
  want(tab, ["The Pilot’s Widow"])
  expect trip(tab) == "{one_volume} | Millbrook | Paperback, 2004 | The Pilot’s Widow"

  toggle_choice(tab, "The Pilot’s Widow", omnibus)
  expect tab.is_visible("Paperback at Millbrook") and tab.is_visible("20 of 40 works available now")
  expect trip(tab) == "{one_volume} | Central | Paperback, 2008 | Your choice | The Pilot’s Widow"
  tab.click("Catalog")
  expect tab.texts(figures) == catalog
  open_work(tab, "Low Water")
  expect not tab.is_checked(omnibus)
}

test "a choice doesn't count while its copy isn't acceptable, but keeps its box" {
  tab = open_tab("/")
  toggle_choice(tab, ferry, ferry_hardback)
  tab.click("Saltgate")
  expect tab.is_checked(ferry_hardback)
  expect trip(tab) == "{one_volume} | Central | Paperback, 2017 | {ferry}"
  expect tab.count(css(".left-out")) == 0
  tab.click("Saltgate")
  expect trip(tab) == "{one_volume} | Saltgate | Hardback, 2016 | Your choice | {ferry}"
}

test "clearing a choice that doesn't count takes its box away, and leaves the focus in its row" {
  tab = open_tab("/")
  toggle_choice(tab, ferry, ferry_hardback)
  tab.click("Saltgate")
  tab.click(ferry_hardback)
  expect not tab.is_visible(ferry_hardback) and tab.is_visible("On my list: {ferry}")
  expect tab.texts(css(".cell:focus")) == ["Hardback, 2016"]
}

test "a choice outlasts a mark, and counts again after Undo" {
  tab = open_tab("/")
  toggle_choice(tab, ferry, ferry_paperback)
  tab.click("I’ve read it: {ferry}")
  expect tab.is_checked(ferry_paperback) and trip(tab) == "There’s nothing to collect today."
  tab.click("Undo")
  expect trip(tab) == "{one_volume} | Central | Paperback, 2017 | Your choice | {ferry}"
}

test "a chosen copy is printed as such, goes in the bag and home, and is still chosen after that" {
  tab = open_tab("/")
  toggle_choice(tab, ferry, ferry_paperback)
  before = trip(tab)
  tab.set_printing(true)
  expect tab.is_visible("Your choice")
  tab.set_printing(false)

  tab.click("In my bag: {ferry}")
  expect tab.is_checked("In my bag: {ferry}") and trip(tab) == before
  tab.click("Finish this trip")
  expect trip(tab) == "There’s nothing to collect today."
  tab.click("Returned: {ferry}")
  expect trip(tab) == before
}

// Gives each row's words, with a slash between its cells.
fn rows(tab: BrowserTab) -> List<Text> {
  List.filled_by(tab.count(css("tbody tr")), i => {
    tab.texts(
      css("tbody tr:nth-child({i + 1}) :is(.edition, .choice, .branch, .whereabouts, .days)")
    ).join(" / ")
  })
}

test "a copy's row says when it's in the bag or at home, and the catalog goes by the shelves" {
  (tab, zucchini) = (open_tab("/"), "Too Many Zucchini")
  elsewhere = "Hardback, 2015 / Orchard Hill / Due in 9 days / 9 days"
  want(tab, [zucchini])
  for (step, row) in [
    ("In my bag: {zucchini}", "Hardback, 2015 / Take this copy / Millbrook / In your bag"),
    ("Finish this trip", "Hardback, 2015 / Millbrook / At home"),
    ("Returned: {zucchini}", "Hardback, 2015 / Take this copy / Millbrook / On the shelf / None"),
  ] {
    show(tab, "pickup")
    tab.click(step)
    open_work(tab, zucchini)
    expect rows(tab) == [row, elsewhere]
    expect tab.is_visible("Hardback at Millbrook")
      and tab.is_visible("20 of 40 works available now")
  }
}

test "one work's copies can be at home and in the bag, and one at home can be not ticked" {
  tab = open_tab("/")
  want(tab, [widow])
  take_home(tab, [widow])
  want(tab, ["Low Water"])
  tab.click("In my bag: The Tide Office Omnibus")
  open_work(tab, widow)
  expect tab.texts(css("header .held")) == ["At home"]
  expect rows(tab)[..2] == [
    "Paperback, 2004 / Millbrook / At home",
    "Paperback, 2008 / Take this copy / Central / In your bag",
  ]

  tab.click("Millbrook")
  expect rows(tab)[2] == "Paperback, 2004 / Millbrook / At home"
  expect tab.texts(css("tbody tr:nth-child(3) small")) == ["Not ticked"]
}

test "a collected reservation keeps its place in the table, with no bar and no wait" {
  tab = open_tab("/")
  wait_for(tab, ["A Bonded Death"])
  reserve(tab, "A Bonded Death")
  tab.click("Collected: A Bonded Death, Hardback, 2009, at Central")
  open_work(tab, "A Bonded Death")
  expect rows(tab)[..2] == [
    "Hardback, 2009 / Central / At home",
    "Hardback, 2009 / Saltgate / Due in 11 days, 2 readers ahead / 53 days",
  ]
  expect tab.count(css("tr:nth-child(1) .timeline")) == 0
  expect tab.count(css("tr:nth-child(2) .timeline")) == 1

  // The library's waits are none for the large print, and 5 days for the copy at home.
  tab.click("Wait")
  expect rows(tab)[1] == "Hardback, 2009 / Central / At home"
}

test "clearing the choice of a copy at home takes its box away, and leaves the focus in its row" {
  tab = open_tab("/")
  toggle_choice(tab, ferry, ferry_paperback)
  show(tab, "pickup")
  take_home(tab, [ferry])
  toggle_choice(tab, ferry, ferry_paperback)
  expect not tab.is_visible(ferry_paperback)
    and tab.texts(css(".cell:focus")) == ["Paperback, 2017"]
}

// About a quarter of the copies are at home, a quarter in the bag, and a quarter reserved.
fn draw_reader(edit rng: random.Rng) -> Profile {
  var saved = Profile()
  for volume in library.volumes {
    if rng.below(4) == 0 { saved.set_in_bag(volume.id, true) }
  }

  saved.finish_trip()
  for volume in library.volumes {
    match rng.below(3) {
      0 => saved.set_in_bag(volume.id, true)
      1 => saved.set_reserved(volume.id, true)
      else => {}
    }

    if rng.below(3) == 0 {
      saved.choose_copy(Choice { work: volume.edition.works[0], volume: volume.id })
    }
  }

  saved
}

test "whatever is held, its rows say where, and the rest is what a reader who holds nothing sees" {
  set_time_limit(5m)
  var rng = random.new(each(1, 2))
  saved = draw_reader(edit rng)
  var empty_handed = Profile()
  for choice in saved.choices { empty_handed.choose_copy(choice) }

  (tab, other) = (open_tab("/"), open_tab("/", browser: "other"))
  save(tab, saved)
  save(other, empty_handed)
  for work in library.works {
    for it in [tab, other] { it.visit("/?work={work.id}") }
    expect tab.texts(css(".verdict")) == other.texts(css(".verdict"))

    volumes = library.volumes
      .filter(volume => volume.contains(work.id))
      .sorted_by(volume => (not saved.ticks.accepts(volume), wait_days(volume)))
    var expected = rows(other)
    for i, volume in volumes {
      is_at_home = saved.home.has(volume.id)
      is_held = is_at_home or saved.bag.has(volume.id)
      has_bar = tab.count(css("tr:nth-child({i + 1}) .timeline")) == 1
      expect has_bar == (wait_days(volume) > 0 and not is_held)
      if not is_held { continue }

      var cells = expected[i].split_text(" / ").list().map(cell => "{cell}")
      cells.truncate(cells.size - 2)
      cells.push(if is_at_home { "At home" } else { "In your bag" })
      if is_at_home and not saved.choices.has(Choice { work: work.id, volume: volume.id }) {
        cells.retain(cell => cell != "Take this copy")
      }

      expected[i] = cells.join(" / ")
    }

    expect rows(tab) == expected
  }
}
