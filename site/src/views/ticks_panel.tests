import test_tabs { css, open_tab }

with test_tabs

test "each empty box says how many works it would add" {
  tab = open_tab("/")
  expect tab.texts(css(".tick:has(.gain) > *")) == [
    "Large print", "+3", "Audiobook", "+4", "Spanish", "+2", "Polish", "+1", "Orchard Hill", "+5",
  ]
  expect tab.is_visible("20 of 40 works available now")

  tab.click("Large print")
  expect tab.is_visible("23 of 40 works available now")
  expect tab.attribute(css("progress"), "value") == "23"
  expect tab.count(css(".group-now .work")) == 23
}

test "an omnibus stops counting when its branch is unticked" {
  tab = open_tab("/")
  tab.click("Central")
  expect not tab.texts(css(".group-now h3")).has("The Salt Ledger")
  expect tab.texts(css(".group-month h3")).has("The Salt Ledger")
}

test "with no language ticked, nothing is acceptable, and the page says why" {
  tab = open_tab("/")
  tab.click("English")
  expect tab.texts(css("main h2")) == ["No copy fits your ticks 40 works"]
  expect tab.is_visible("Tick at least one.")

  tab.click("Tick everything")
  expect tab.count(css(".tick input:checked")) == 12 and tab.is_disabled("Tick everything")
  expect not tab.is_visible("Tick at least one.")
}

test "ticks outlast a reload, and two tabs keep each other's" {
  (first, second) = (open_tab("/"), open_tab("/"))
  first.click("Polish")
  second.click("Hardback")
  first.reload()
  expect first.is_checked("Polish") and not first.is_checked("Hardback")
}

test "a phone has the boxes in a sheet" {
  tab = open_tab("/")
  tab.resize(390, 800)
  tab.click("Formats, languages and branches")
  tab.click("Large print")
  tab.click("Done")
  expect tab.count(css("dialog")) == 0 and tab.count(css(".group-now .work")) == 23
}
