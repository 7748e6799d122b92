import test_tabs { css, open_tab, role }

with test_tabs

test "a search by author is sorted by wait, and outlasts a reload" {
  tab = open_tab("/")
  tab.type("Search", "rao")
  expect tab.texts(css(".work h3"))
    == ["Monsoon Timetable", "The Night Mail to Hubli", "Unreserved"]
  tab.reload()
  expect tab.value("Search") == "rao" and tab.is_visible("Showing 3 of 40 works")
}

test "picking a suggestion searches for just that" {
  tab = open_tab("/")
  tab.type("Search", "slow")
  tab.click(role(:option, "The Slow Ships Series"))
  expect tab.value("Search") == "The Slow Ships" and tab.value("Search by") == "series"
  expect tab.texts(css(".work h3"))
    == ["A Long Way to Morning", "The Orchard Deck", "Turnover", "Landfall, Eventually"]
  expect tab.texts(css(".byline"))[2] == "Tunde Akinola, 2011 · The Slow Ships, book 3"
}

test "a subject is a link, and Back undoes it" {
  tab = open_tab("/")
  tab.click("Ghosts")
  expect tab.texts(css(".work h3")) == ["The Upstairs Tenant", "Mrs Ansty’s Bell"]
  tab.back()
  expect tab.count(css(".work")) == 40
}

test "an anthology's title finds the works inside it" {
  tab = open_tab("/?query=three+for+a+winter")
  expect tab.texts(css(".work h3"))
    == ["The Vicar Regrets", "The Upstairs Tenant", "Mrs Ansty’s Bell"]
}

test "a search that finds nothing offers a way out" {
  tab = open_tab("/")
  tab.type("Search by", "Author")
  tab.type("Search", "ghosts")
  expect tab.is_visible("Nothing matches “ghosts”") and tab.count(css(".work")) == 0
  tab.click("Search everything, not just by author")
  expect tab.count(css(".work")) == 2
  tab.click("Clear the search")
  expect tab.count(css(".work")) == 40 and tab.value("Search") == ""
}

test "a title is found when it's pasted with its punctuation" {
  (pasted, title) = each(
    ("Low Water (The Tide Office)", "Low Water"),
    ("«Le Dernier Bac»", "The Last Ferry Is at Four"),
    ("Landfall…", "Landfall, Eventually"),
    ("pilot´s widow", "The Pilot’s Widow"),
  )

  tab = open_tab("/")
  tab.paste("Search", pasted)
  expect tab.texts(css(".work h3")) == [title]
}

test "a pasted link that matches nothing still fits a phone" {
  tab = open_tab("/")
  tab.resize(340, 800)
  tab.paste("Search", "https://example.com/catalog/records/9780000000002/low_water")
  expect tab.count(css(".work")) == 0 and not tab.overflows_horizontally(css("html"))
}
