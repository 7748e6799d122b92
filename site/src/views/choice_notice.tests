import random
import test_tabs { BrowserTab, css, open_blank_tab, open_tab }
import ../collection/collection { library }
import ../profile { Profile }
import ../rules/choices { Choice }
import ../rules/listings { is_takeable }
import ../rules/ticks { Ticks }
import ../testing/saves { save }
import ../testing/steps { open_work, show, take_home, toggle_choice, trip, want }
import ../testing/words {
  at_home_notice, ferry, ferry_hardback, ferry_paperback, omnibus, one_volume, spare_notice, widow,
  widow_paperback,
}

with test_tabs

test "a choice is left out, and says so, while another work can only come in an omnibus with it" {
  tab = open_tab("/")
  want(tab, ["Low Water"])
  toggle_choice(tab, widow, widow_paperback)
  expect tab.is_checked(widow_paperback) and tab.texts(css(".left-out")) == [spare_notice(widow)]
  expect trip(tab)
    == "2 works in 1 volume, from 1 branch. | Central | Paperback, 2008 | Low Water | {widow}"
  expect tab.texts(css(".left-out")) == [spare_notice(widow)]

  tab.click("Audiobook")
  expect trip(tab)
    == "2 works in 2 volumes, from 2 branches. | Central | Audiobook, 2015"
      + " | Low Water | Millbrook | Paperback, 2004 | Your choice | {widow}"
  expect not tab.is_visible(spare_notice(widow))
}

test "a choice is left out while its work is in the bag in another volume" {
  tab = open_tab("/")
  toggle_choice(tab, widow, widow_paperback)
  show(tab, "pickup")
  tab.click("In my bag: {widow}")
  toggle_choice(tab, widow, omnibus)
  expect trip(tab) == "{one_volume} | Millbrook | Paperback, 2004 | {widow}"
  expect tab.is_visible(spare_notice(widow))

  tab.click("In my bag: {widow}")
  expect trip(tab) == "{one_volume} | Central | Paperback, 2008 | Your choice | {widow}"
  expect not tab.is_visible(spare_notice(widow))
}

// Gives the notices on the work's screen, and then those on the pickup list.
fn notices(tab: BrowserTab, title: Str) -> List<Text> {
  open_work(tab, title)
  on_work = tab.texts(css(".left-out"))
  show(tab, "pickup")
  on_work + tab.texts(css(".left-out"))
}

test "a choice is left out, and says so, while another copy of its work is at home" {
  tab = open_tab("/")
  toggle_choice(tab, ferry, ferry_paperback)
  show(tab, "pickup")
  take_home(tab, [ferry])
  expect notices(tab, ferry).is_empty()
  open_work(tab, ferry)
  expect tab.texts(css("tr:has(:checked) .whereabouts")) == ["At home"]
    and tab.is_checked(ferry_paperback)

  tab.click(ferry_hardback)
  expect not tab.is_visible(ferry_paperback)
  expect notices(tab, ferry) == [at_home_notice(ferry), at_home_notice(ferry)]
  expect trip(tab) == "There’s nothing to collect today."

  tab.click("Returned: {ferry}")
  expect notices(tab, ferry).is_empty()
  expect trip(tab) == "{one_volume} | Saltgate | Hardback, 2016 | Your choice | {ferry}"
}

test "there's no notice once the chosen copy is on the pickup list for another work" {
  tab = open_tab("/")
  want(tab, [widow])
  take_home(tab, [widow])
  toggle_choice(tab, widow, omnibus)
  expect notices(tab, widow) == [at_home_notice(widow), at_home_notice(widow)]

  want(tab, ["Low Water"])
  expect trip(tab) == "{one_volume} | Central | Paperback, 2008 | Low Water"
  expect notices(tab, widow).is_empty()
}

test "there's no notice for a work at home that's off the list, or a copy that couldn't be taken" {
  tab = open_tab("/")
  want(tab, [widow])
  take_home(tab, [widow])
  toggle_choice(tab, widow, omnibus)
  expect tab.is_visible(at_home_notice(widow))
  tab.click(each("On my list: {widow}", "Central"))
  expect notices(tab, widow).is_empty()
}

test "notices are listed and printed in the order of their choices, and a work has only its own" {
  tab = open_tab("/")
  want(tab, ["Low Water"])
  toggle_choice(tab, ferry, ferry_paperback)
  show(tab, "pickup")
  take_home(tab, [ferry])
  toggle_choice(tab, ferry, ferry_hardback)
  toggle_choice(tab, widow, widow_paperback)
  expect tab.texts(css(".left-out:not([aria-hidden] *)")) == [spare_notice(widow)]

  show(tab, "pickup")
  for is_printing in [true, false] {
    tab.set_printing(is_printing)
    expect tab.texts(css(".left-out, .pick strong"))
      == [at_home_notice(ferry), spare_notice(widow), "The Tide Office Omnibus"]
  }

  for _ in 0..2 { toggle_choice(tab, ferry, ferry_hardback) }
  show(tab, "pickup")
  expect tab.texts(css(".left-out")) == [spare_notice(widow), at_home_notice(ferry)]
}

test "the later of two rival choices wins, even if its copy is in the bag" {
  tab = open_tab("/")
  tab.click("Audiobook")
  want(tab, [widow])
  tab.click("In my bag: {widow}")
  (two_stops, bagged) =
    ("2 works in 2 volumes, from 2 branches. | Central", "Millbrook | Paperback, 2004")
  chosen_omnibus = "Paperback, 2008 | Your choice | Low Water"

  toggle_choice(tab, "Low Water", omnibus)
  expect trip(tab) == "{two_stops} | {chosen_omnibus} | {bagged} | {widow}"

  toggle_choice(tab, widow, widow_paperback)
  expect trip(tab) == "{two_stops} | Audiobook, 2015 | Low Water | {bagged} | Your choice | {widow}"
  expect tab.texts(css(".left-out")) == [spare_notice("Low Water")]

  for _ in 0..2 { toggle_choice(tab, "Low Water", omnibus) }
  expect trip(tab) == "{two_stops} | {chosen_omnibus} | {bagged} | Your choice | {widow}"
  expect tab.count(css(".left-out")) == 0
}

test "a notice goes when the works at home are marked as read, and comes back with Undo" {
  tab = open_tab("/")
  want(tab, ["Low Water"])
  take_home(tab, ["The Tide Office Omnibus"])
  toggle_choice(tab, widow, widow_paperback)
  show(tab, "pickup")
  expect tab.texts(css(".left-out")) == [at_home_notice(widow)]

  tab.click("I’ve read the 2 works at home")
  expect tab.texts(css(".left-out, .loan .supplies")) == ["Nothing on your list needs this."]
  tab.click("Undo")
  expect tab.texts(css(".left-out, .loan .supplied"))
    == [at_home_notice(widow), "Low Water", "{widow}"]
}

// Whether some notice is wholly in a window of this size, and clear of the box.
fn is_in_sight(tab: BrowserTab, box: Str, width: Int, height: Int) -> Bool {
  tab.bounding_boxes(css(".left-out")).any(notice => {
    notice.x >= 0.0
      and notice.x + notice.width <= F64(width)
      and notice.y >= 0.0
      and notice.y + notice.height <= F64(height)
      and not notice.overlaps(tab.bounding_box(box))
  })
}

fn open_widow_on_phone() -> BrowserTab {
  tab = open_tab("/")
  tab.resize(390, 800)
  tab.click("Add to list: Low Water")
  tab.click(css("h3 a", text: "The Pilot’s Widow"))
  tab
}

test "on a phone, the notice is in the window when its box is ticked, and the box stays still" {
  tab = open_widow_on_phone()
  before = tab.bounding_box(widow_paperback)
  expect before.y + before.height < 800.0
  tab.click(widow_paperback)
  expect tab.bounding_box(widow_paperback) == before and is_in_sight(tab, widow_paperback, 390, 800)
  expect tab.texts(css(".left-out")).all(words => words == spare_notice(widow))

  show(tab, "pickup")
  expect tab.texts(css(".pick strong, .supplied"))
    == ["The Tide Office Omnibus", "Low Water", "The Pilot’s Widow"]
}

// Opens a work of which one free copy is held and chosen, so that choosing another has a notice.
// That takes the first box away if its copy is at home, and may put the first work on the list.
fn open_held_work(tab: BrowserTab, edit rng: random.Rng, is_at_home: Bool, is_listed: Bool) {
  free = library.volumes.filter(volume => is_takeable(volume, Ticks.everything()))
  works = library.works.filter(work => free.count(volume => volume.contains(work.id)) > 1)
  work = works[rng.below(works.size)].id
  copies = free.filter(volume => volume.contains(work))
  held = copies[rng.below(copies.size - 1)].id

  var saved = Profile()
  saved.ticks = Ticks.everything()
  saved.choose_copy(Choice { work, volume: held })
  saved.set_in_bag(held, true)
  if is_at_home { saved.finish_trip() }
  saved.set_wanted([work], is_listed)
  save(tab, saved)
  tab.visit("/?work={work}")
}

test "wherever a box is in the window, it stays there, and its notice is seen, and announced once" {
  set_time_limit(5m)
  (width, height) = each((320, 568), (390, 800), (800, 390), (800, 1200), (1280, 800))
  var rng = random.new(u64(width))
  tab = open_blank_tab()
  if width < 1280 { tab.add_touch_screen() }
  tab.resize(width, height)
  for is_at_home in [false, true] {
    for y in [4, height / 2, height - 28] {
      open_held_work(tab, edit rng, is_at_home, y == height / 2)
      last = css("tr:has(input):not(:has(~ tr input)) input")
      box = tab.name_of(last)
      tab.hover(box)
      tab.scroll_by(box, 0.0, tab.bounding_box(box).y - F64(y))
      before = tab.bounding_box(box)
      tab.click(box)
      after = tab.bounding_box(box)

      // A page scrolls by whole pixels.
      expect after.x == before.x and (after.y - before.y).abs() < 1.0
      expect is_in_sight(tab, box, width, height)

      heard = tab.texts(css(".left-out:not([aria-hidden] *)"))
      expect heard.size == 1
        and heard[0].starts_with(if is_at_home { "You have" } else { "Another volume" })
      expect tab.count(css("[role=status], [role=alert], [aria-live]", showing: heard[0])) == 1
    }
  }
}

test "the notice by a box goes at the next press, key or scroll, and the one under the table stays" {
  set_time_limit(2m)
  tab = open_widow_on_phone()
  tab.click(widow_paperback)
  expect tab.count(css(".left-out")) == 2 and tab.is_focused(widow_paperback)
  match each("press", "press on it", "key", "scroll") {
    "press" => tab.click(css("h1"))
    "press on it" => tab.tap(css(".popup"))
    "key" => tab.press("escape")
    else => tab.scroll_by(css("h1"), 0.0, 100.0)
  }

  expect tab.texts(css(".left-out")) == [spare_notice(widow)]
  tab.click(widow_paperback)
  expect tab.count(css(".left-out")) == 0
}
