import test_tabs { BrowserTab, css, open_tab }

with test_tabs

fn tide_office(tab: BrowserTab) -> List<Text> {
  shelf = "section[aria-label='The Tide Office']"
  tab.texts(css("{shelf} h2, {shelf} h3, {shelf} .wait"))
}

test "a series points to its earliest unread book, until they've all been read" {
  tab = open_tab("/?screen=series")
  expect tab.count(css(".series")) == 7
  expect tide_office(tab) == ["The Tide Office 0 of 4 read", "The Salt Ledger", "Available now"]

  tab.click("I’ve read it: The Salt Ledger")
  tab.click("I’ve read it: The Pilot’s Widow")
  expect tide_office(tab) == ["The Tide Office 2 of 4 read", "Low Water", "Available now"]
  expect tab.texts(css(".next .cover"))[0] == "Low Water"

  tab.click("I’ve read it: Low Water")
  expect tide_office(tab) == ["The Tide Office 3 of 4 read", "A Bonded Death", "About 5 days"]

  tab.click("I’ve read it: A Bonded Death")
  expect tide_office(tab) == ["The Tide Office 4 of 4 read", "You’ve read them all."]

  tab.click("I’ve read it: The Salt Ledger")
  expect tide_office(tab)[1] == "The Salt Ledger"
}

test "the next book can be added to the pickup list" {
  tab = open_tab("/?screen=series")
  tab.click("I’ve read it: Here Be Nothing")
  tab.click("Add to list: The Folded Coast")
  tab.visit("/?screen=pickup")
  expect tab.texts(css(".pick strong")) == ["The Folded Coast"]
}

test "every book of a series in the catalog points to the next unread one" {
  tab = open_tab("/?query=kamath")
  first = "Start with The Night Mail to Hubli"
  expect tab.texts(css(".pointer")) == [first, "Start here", first]

  tab.click("I’ve read it: The Night Mail to Hubli")
  second = "Next unread: Unreserved"
  expect tab.texts(css(".pointer")) == [second, second, "Read this next"]

  tab.click(css(".group-now .pointer"))
  expect tab.texts(css("h1, .series h2")) == ["Unreserved", "Inspector Kamath 1 of 3 read"]
}

test "the next book's wait follows the ticks" {
  tab = open_tab("/?screen=series")
  tab.click("Central")
  expect tide_office(tab)[1..] == ["The Salt Ledger", "About 17 days"]
}
