import test_tabs { css, open_tab }

test "each copy of The Salt Ledger has a spine that shows its state" with test_tabs {
  tab = open_tab("/")
  card = ".group-now .work:first-child"
  expect tab.texts(css("{card} .holdings small")) == ["7 copies of 5 editions"]
  expect ["ready", "waiting", "unticked", "omnibus"].map(
    look => tab.count(css("{card} .spine.{look}"))
  ) == [1, 3, 3, 2]
  expect tab.attribute(css("{card} .spine.ready"), "data-tip")
    == "The Tide Office Omnibus. Paperback at Central. On the shelf."
}

test "a reserved copy isn't drawn as ready, though it's in the building" with test_tabs {
  tab = open_tab("/?query=unreserved")
  expect tab.count(css(".work .spine.ready")) == 0 and tab.count(css(".work .spine.waiting")) == 2
}
