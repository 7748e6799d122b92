import test_tabs { BrowserTab, css, in_row, open_tab }
import ../testing/steps { wait_for, want }

with test_tabs

test "a hint that needs two boxes ticks both, and Undo clears only those" {
  tab = open_tab("/?work=the-pilots-widow")
  for box in ["Paperback", "Central", "Millbrook"] { tab.click(box) }
  expect tab.texts(css(".verdict .wait, .verdict .sooner"))
    == ["No acceptable copy", "No wait if you tick Paperback and Millbrook"]

  tab.click(css(".verdict .sooner button"))
  expect tab.texts(css(".verdict .wait, .verdict .sooner")) == ["Available now"]

  tab.click("Polish")
  tab.click("Undo")
  expect tab.texts(css(".tick label:has(input:checked)"))
    == ["Hardback", "English", "Polish", "Saltgate"]
}

test "a hint for a copy that's out promises its wait, and not none" {
  tab = open_tab("/?work=landfall-eventually")
  expect tab.texts(css(".verdict .wait, .verdict .sooner"))
    == ["About 78 days", "About 6 days if you tick Audiobook"]
  tab.click(css(".verdict .sooner button"))
  expect tab.texts(css(".verdict .wait, .verdict .sooner")) == ["About 6 days"]
}

const window_height = 700

fn is_in_view(tab: BrowserTab, selector: Str) -> Bool {
  box = tab.bounding_box(css(selector))
  box.y >= 0.0 and box.y + box.height <= F64(window_height)
}

test "the focus follows a work that its hint has moved" {
  tab = open_tab("/")
  tab.resize(each(390, 1280), window_height)
  tab.press_in(in_row("What the Furnace Kept", "tick Spanish"), "enter")
  expect tab.texts(css(".group-now .work:focus-within h3")) == ["What the Furnace Kept"]
  expect is_in_view(tab, ".work:focus-within")
}

// This matches each part of a screen that's about one work.
const place = ":is(.work, .supplied, .up-next, .verdict)"

fn focused_work(tab: BrowserTab) -> List<Text> {
  tab.texts(css("{place}:focus-within h3, .supplied:focus, main:has(.verdict:focus-within) h1"))
}

test "on every screen, the focus follows the work through each hint and its Undo" {
  set_time_limit(5m)
  tab = open_tab("/")
  tab.resize(390, window_height)
  want(tab, ["Low Water", "A Bonded Death", "Landfall, Eventually", "What the Furnace Kept"])
  address = each("/", "/?screen=series", "/?screen=pickup", "/?work=the-night-mail-to-hubli")
  tab.visit(address)

  var hints = List<(Text, Text)>()
  for title in tab.texts(css("{place}:has(.sooner) h3")) {
    link = tab.attribute(css("h3 a", text: title), "href") else panic("each title is a link")
    hints.push((title, "{place}:has(h3 a[href='{link}'])"))
  }

  for title in tab.texts(css("main:has(.verdict .sooner) h1")) { hints.push((title, ".verdict")) }
  expect hints.size >= 2

  for (title, holder) in hints {
    tab.press_in(css("{holder} .sooner button"), "enter")
    expect focused_work(tab) == [title] and is_in_view(tab, "{place}:focus-within")

    // F8 goes to Undo.
    for key in ["f8", "enter"] { tab.press(key) }
    expect focused_work(tab) == [title] and is_in_view(tab, "{holder}:focus-within")
  }
}

test "among reservations, the focus follows a hint's work, or waits for Undo to bring it back" {
  set_time_limit(2m)
  (landfall, furnace) = ("Landfall, Eventually", "What the Furnace Kept")
  tab = open_tab("/")
  tab.click("Hardback")
  tab.resize(390, window_height)
  title = each(landfall, furnace)
  wait_for(tab, [title, "Unreserved", "Soup, Mostly"])

  // Furnace's hint makes it available today, and so takes it off this screen.
  tab.press_in(in_row(title, css(".sooner button")), "enter")
  if title == furnace {
    expect tab.is_focused(css("main"))
  } else {
    expect focused_work(tab) == [title] and is_in_view(tab, ".supplied:focus")
  }

  for key in ["f8", "enter"] { tab.press(key) }
  expect focused_work(tab) == [title] and is_in_view(tab, ".work:focus-within")
}

test "Undo of a hint leaves the focus alone if the reader has moved on" {
  tab = open_tab("/")
  tab.press_in(in_row("What the Furnace Kept", "tick Spanish"), "enter")
  tab.focus("Add to list: Low Water")
  for key in ["f8", "enter"] { tab.press(key) }
  expect not tab.is_checked("Spanish") and tab.is_focused("Add to list: Low Water")
}
