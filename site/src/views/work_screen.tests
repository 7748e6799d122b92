import test_tabs { css, open_tab }

with test_tabs

test "a work's copies are listed by wait, with the acceptable ones first" {
  tab = open_tab("/")
  tab.click(css("h3 a", text: "The Salt Ledger"))
  expect tab.title() == "The Salt Ledger"
  expect tab.texts(css(".days"))
    == ["None", "17 days", "25 days", "54 days", "None", "None", "8 days"]
  expect tab.texts(css(".branch"))
    == ["Central", "Millbrook", "Saltgate", "Central", "Orchard Hill", "Central", "Orchard Hill"]
  expect tab.texts(css(".unticked .edition"))
    == ["Large print, 2003", "French paperback, 2002", "Paperback, 2008"]
  expect tab.texts(css(".whereabouts"))[3] == "Due in 12 days, 2 readers ahead"
  expect tab.count(css(".days.ready")) == 1
}

test "a timeline has the loan and each reservation, to scale" {
  tab = open_tab("/?work=the-salt-ledger")
  whole = tab.bounding_boxes(css(".timeline"))[0].width
  days = tab.bounding_boxes(css(".timeline span")).map(bar => (bar.width / whole * 54.0).round())
  expect days == [17.0, 4.0, 21.0, 12.0, 21.0, 21.0, 8.0]
}

test "the offer and its date follow the ticks" {
  tab = open_tab("/?work=the-salt-ledger")
  expect tab.count(css(".expected")) == 0
  tab.click("Central")
  expect tab.texts(css(".verdict .offer > *"))
    == ["About 17 days", "Paperback at Millbrook", "Due in 17 days"]
  expect "{Clock.now()}".starts_with("2027-03-01")
  expect tab.texts(css(".expected")) == ["Yours around Mar 18, 2027"]
}

test "a story that's only in an anthology links to the others there" {
  tab = open_tab("/?work=mrs-anstys-bell")
  expect tab.texts(css(".omnibus li"))
    == ["The Upstairs Tenant", "Mrs Ansty’s Bell", "The Vicar Regrets"]
  tab.click("The Vicar Regrets")
  expect tab.texts(css("h1")) == ["The Vicar Regrets"]
}

test "a work opens at its top, and Back returns to the search" {
  tab = open_tab("/")
  tab.type("Search", "mystery")
  tab.press("escape")
  tab.click(css("h3 a", text: "Nobody’s Trombone"))
  expect tab.address() == "/?work=nobodys-trombone" and tab.bounding_box(css(".masthead")).y == 0.0
  tab.back()
  expect tab.value("Search") == "mystery" and tab.count(css(".work")) == 12
}
