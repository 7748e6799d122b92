import random
import test_tabs { BrowserTab, css, open_tab }
import ../collection/collection { library }
import ../profile { Profile }
import ../testing/saves { save }
import ../testing/steps { open_work, reserve, show, take_home, trip, wait_for, want }
import ../testing/words { widow }

with test_tabs

// Gives each row's words, with a slash between its cells.
fn rows(tab: BrowserTab) -> List<Text> {
  List.filled_by(tab.count(css("tbody tr")), i => {
    tab.texts(
      css("tbody tr:nth-child({i + 1}) :is(.edition, .choice, .branch, .whereabouts, .days)")
    ).join(" / ")
  })
}

test "a copy's row says when it's in the bag or at home, and the catalog goes by the shelves" {
  (tab, zucchini) = (open_tab("/"), "Too Many Zucchini")
  elsewhere = "Hardback, 2015 / Orchard Hill / Due in 9 days / 9 days"
  want(tab, [zucchini])
  for (step, row) in [
    ("In my bag: {zucchini}", "Hardback, 2015 / Take this copy / Millbrook / In your bag"),
    ("Finish this trip", "Hardback, 2015 / Millbrook / At home"),
    ("Returned: {zucchini}", "Hardback, 2015 / Take this copy / Millbrook / On the shelf / None"),
  ] {
    show(tab, "pickup")
    tab.click(step)
    open_work(tab, zucchini)
    expect rows(tab) == [row, elsewhere]
    expect tab.is_visible("Hardback at Millbrook")
      and tab.is_visible("20 of 40 works available now")
  }
}

test "one work's copies can be at home and in the bag, and one at home can be not ticked" {
  tab = open_tab("/")
  want(tab, [widow])
  take_home(tab, [widow])
  want(tab, ["Low Water"])
  tab.click("In my bag: The Tide Office Omnibus")
  open_work(tab, widow)
  expect tab.texts(css("header .held")) == ["At home"]
  expect rows(tab)[..2] == [
    "Paperback, 2004 / Millbrook / At home",
    "Paperback, 2008 / Take this copy / Central / In your bag",
  ]

  tab.click("Millbrook")
  expect rows(tab)[2] == "Paperback, 2004 / Millbrook / At home"
  expect tab.texts(css("tbody tr:nth-child(3) small")) == ["Not ticked"]
}

test "a collected reservation keeps its place in the table, with no bar and no wait" {
  tab = open_tab("/")
  wait_for(tab, ["A Bonded Death"])
  reserve(tab, "A Bonded Death")
  tab.click("Collected: A Bonded Death, Hardback, 2009, at Central")
  open_work(tab, "A Bonded Death")
  expect rows(tab)[..2] == [
    "Hardback, 2009 / Central / At home",
    "Hardback, 2009 / Saltgate / Due in 11 days, 2 readers ahead / 53 days",
  ]
  expect tab.count(css("tr:nth-child(1) .timeline")) == 0
  expect tab.count(css("tr:nth-child(2) .timeline")) == 1

  // The library's waits are none for the large print, and 5 days for the copy at home.
  tab.click("Wait")
  expect rows(tab)[1] == "Hardback, 2009 / Central / At home"
}

// About a quarter of the copies are at home, a quarter in the bag, and a quarter reserved.
fn draw_reader(edit rng: random.Rng) -> Profile {
  var saved = Profile()
  for volume in library.volumes {
    if rng.below(4) == 0 { saved.set_in_bag(volume.id, true) }
  }

  saved.finish_trip()
  for volume in library.volumes {
    match rng.below(3) {
      0 => saved.set_in_bag(volume.id, true)
      1 => saved.set_reserved(volume.id, true)
      else => {}
    }

    if rng.below(3) == 0 {
      saved.choose_copy(Choice { work: volume.edition.works[0], volume: volume.id })
    }
  }

  saved
}

test "whatever is held, its rows say where, and the rest is what a reader who holds nothing sees" {
  set_time_limit(5m)
  var rng = random.new(each(1, 2))
  saved = draw_reader(edit rng)
  var empty_handed = Profile()
  for choice in saved.choices { empty_handed.choose_copy(choice) }

  (tab, other) = (open_tab("/"), open_tab("/", browser: "other"))
  save(tab, saved)
  save(other, empty_handed)
  for work in library.works {
    for it in [tab, other] { it.visit("/?work={work.id}") }
    expect tab.texts(css(".verdict")) == other.texts(css(".verdict"))

    volumes = library.volumes
      .filter(volume => volume.contains(work.id))
      .sorted_by(volume => (not saved.ticks.accepts(volume), wait_days(volume)))
    var expected = rows(other)
    for i, volume in volumes {
      is_at_home = saved.home.has(volume.id)
      is_held = is_at_home or saved.bag.has(volume.id)
      has_bar = tab.count(css("tr:nth-child({i + 1}) .timeline")) == 1
      expect has_bar == (wait_days(volume) > 0 and not is_held)
      if not is_held { continue }

      var cells = expected[i].split_text(" / ").list().map(cell => "{cell}")
      cells.truncate(cells.size - 2)
      cells.push(if is_at_home { "At home" } else { "In your bag" })
      if is_at_home and not saved.choices.has(Choice { work: work.id, volume: volume.id }) {
        cells.retain(cell => cell != "Take this copy")
      }

      expected[i] = cells.join(" / ")
    }

    expect rows(tab) == expected
  }
}
