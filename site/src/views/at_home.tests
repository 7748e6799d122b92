import test_tabs { css, open_tab }
import ../testing/steps { open_sample, show, take_home, want }

with test_tabs

test "a volume at home covers its works whatever is ticked, until it's returned" {
  tab = open_tab("/")
  want(tab, ["Low Water"])
  tab.click("In my bag: The Tide Office Omnibus")
  tab.click("I’ve read the 1 work in my bag")
  want(tab, ["The Pilot’s Widow"])
  for step in ["Finish this trip", "Central", "Paperback"] { tab.click(step) }
  tab.reload()
  expect tab.is_visible("There’s nothing to collect today.")
  expect tab.texts(css("main h2, .loan strong, .loan .edition, .supplied"))
    == ["At home", "The Tide Office Omnibus", "Paperback, 2008, from Central", "The Pilot’s Widow"]

  for box in ["Central", "Paperback"] { tab.click(box) }
  expect tab.is_visible("20 of 40 works available now")
  tab.click("Returned: The Tide Office Omnibus")
  expect tab.texts(css("main h2, .pick strong, .pick .edition"))
    == ["Millbrook", "The Pilot’s Widow", "Paperback, 2004"]
  tab.click("Catalog")
  expect tab.is_checked("I’ve read it: Low Water")
}

test "a trip can be finished while the bag holds anything, even if nothing needs it" {
  tab = open_tab("/")
  want(tab, ["Low Water"])
  expect not tab.is_visible("Finish this trip")
  tab.click("In my bag: The Tide Office Omnibus")
  tab.click("Take Low Water off my list")
  tab.click("Finish this trip")
  expect tab.texts(css(".loan .supplies")) == ["Nothing on your list needs this."]
  expect not tab.is_visible("Finish this trip")
}

test "a volume stays at home when its work is marked as read, and when that's undone" {
  tab = open_tab("/")
  want(tab, ["Too Many Zucchini"])
  take_home(tab, ["Too Many Zucchini"])
  tab.click("Catalog")
  tab.click("I’ve read it: Too Many Zucchini")
  show(tab, "pickup")
  expect tab.texts(css(".at-home h2, .loan strong, .supplied")) == ["At home", "Too Many Zucchini"]
  tab.click("Undo")
  expect tab.texts(css(".at-home h2, .loan strong, .supplied"))
    == ["At home", "Too Many Zucchini", "Too Many Zucchini"]
}

test "an omnibus that overlaps one at home is asked for, but only for its other work" {
  tab = open_tab("/")
  want(tab, ["A Long Way to Morning", "The Orchard Deck", "Turnover"])
  take_home(tab, ["The Slow Ships: Outbound"])
  expect tab.is_visible("1 work in 1 volume, from 1 branch.")
  expect tab.texts(css("main h2, main strong, .supplied")) == [
    "Millbrook", "The Slow Ships: Midway", "Turnover",
    "At home", "The Slow Ships: Outbound", "A Long Way to Morning", "The Orchard Deck",
  ]
  expect tab.texts(css(".visited text")) == ["SF & fantasy", "1"]

  tab.click("In my bag: The Slow Ships: Midway")
  tab.click("Take Turnover off my list")
  expect tab.texts(css(".pick .supplies"))
    == ["Your other volumes cover this, so you can put it back."]
}

test "volumes at home are in order of title, in every tab, and go back one at a time" {
  (tab, other) = (open_tab("/?screen=pickup"), open_tab("/?screen=pickup"))
  tab.click("Try a sample list")
  take_home(tab, ["Too Many Zucchini", "The Tide Office Omnibus"])
  take_home(tab, ["Islands That Weren’t"])
  expect other.texts(css(".loan strong"))
    == ["Islands That Weren’t", "The Tide Office Omnibus", "Too Many Zucchini"]
  other.click("Returned: The Tide Office Omnibus")
  expect tab.texts(css(".loan strong")) == ["Islands That Weren’t", "Too Many Zucchini"]
  expect not tab.is_checked("In my bag: The Tide Office Omnibus")
}

test "the wanted works at home are marked as read with the bag's, and the button says so" {
  tab = open_tab("/")
  want(tab, ["The Salt Ledger", "Low Water"])
  take_home(tab, ["The Tide Office Omnibus"])
  expect tab.texts(css(".toolbar button")) == ["I’ve read the 2 works at home"]

  want(tab, ["Too Many Zucchini", "Turnover"])
  tab.click("In my bag: Too Many Zucchini")
  tab.click("I’ve read the 3 works in my bag and at home")
  expect tab.texts(css(".supplied, .taken strong, .loan strong"))
    == ["Turnover", "Too Many Zucchini", "The Tide Office Omnibus"]
  tab.click("Catalog")
  expect tab.texts(css(".work:has(input:checked) h3"))
    == ["The Salt Ledger", "Low Water", "Too Many Zucchini"]
}

test "a printout leaves out what's at home" {
  tab = open_sample()
  take_home(tab, ["The Tide Office Omnibus"])
  expect tab.is_visible("At home") and tab.is_visible("The Tide Office Omnibus")
  tab.set_printing(true)
  expect tab.is_visible("The Slow Ships: Midway")
  expect not tab.is_visible("At home") and not tab.is_visible("The Tide Office Omnibus")
}

test "a double click doesn't press the button that moves under the pointer" {
  tab = open_tab("/")
  titles = ["Islands That Weren’t", "Too Many Zucchini"].map(title => "{title}")
  want(tab, titles)
  for title in titles { tab.click("In my bag: {title}") }

  // Asking about the layout moves the test to Chromium, where a click lands on whatever is there.
  expect not tab.overflows_horizontally(css("html"))
  doubled = each(0, 1)
  for i, button in ["Finish this trip", "Returned: Islands That Weren’t"] {
    if i == doubled { tab.double_click(button) } else { tab.click(button) }
  }

  expect tab.texts(css(".loan strong")) == ["Too Many Zucchini"]
  expect tab.texts(css(".supplied")) == titles
}
