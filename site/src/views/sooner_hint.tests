import test_tabs { css, open_tab }

with test_tabs

test "a hint that needs two boxes ticks both, and Undo clears only those" {
  tab = open_tab("/?work=the-pilots-widow")
  for box in ["Paperback", "Central", "Millbrook"] { tab.click(box) }
  expect tab.texts(css(".verdict .wait, .verdict .sooner"))
    == ["No acceptable copy", "No wait if you tick Paperback and Millbrook"]

  tab.click(css(".verdict .sooner button"))
  expect tab.texts(css(".verdict .wait, .verdict .sooner")) == ["Available now"]

  tab.click("Polish")
  tab.click("Undo")
  expect tab.texts(css(".tick label:has(input:checked)"))
    == ["Hardback", "English", "Polish", "Saltgate"]
}

test "a hint for a copy that's out promises its wait, and not none" {
  tab = open_tab("/?work=landfall-eventually")
  expect tab.texts(css(".verdict .wait, .verdict .sooner"))
    == ["About 78 days", "About 6 days if you tick Audiobook"]
  tab.click(css(".verdict .sooner button"))
  expect tab.texts(css(".verdict .wait, .verdict .sooner")) == ["About 6 days"]
}
