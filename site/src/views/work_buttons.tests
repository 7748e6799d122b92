import test_tabs { open_tab }

with test_tabs

test "a work goes on the list, stays after a reload, and comes off again" {
  tab = open_tab("/")
  tab.click("Add to list: Turnover")
  tab.reload()
  tab.click("On my list: Turnover")
  expect tab.is_visible("Add to list: Turnover")
}

test "a work that's been read can be wanted again" {
  tab = open_tab("/")
  tab.click("I’ve read it: Turnover")
  tab.click("Add to list: Turnover")
  expect tab.is_visible("On my list: Turnover") and tab.is_checked("I’ve read it: Turnover")
}

test "two tabs add to the same list" {
  (first, second) = (open_tab("/"), open_tab("/"))
  first.click("Add to list: Turnover")
  second.click("Add to list: Low Water")
  expect first.is_visible("On my list: Low Water") and second.is_visible("On my list: Turnover")
}
