import test_tabs { css, open_blank_tab, open_tab, wait }

with test_tabs

test "the date moves on in a tab that's left open" {
  tab = open_tab("/?work=please-hold")
  wait(72h)
  expect tab.texts(css(".verdict .wait, .expected"))
    == ["Likely tomorrow", "Yours around Mar 5, 2027"]
}

test "minutes after the reader's midnight, each screen says what a reload would" {
  set_time_limit(120s)
  (zone, until_midnight) = each(("UTC", 15h), ("Asia/Tokyo", 6h), ("Pacific/Honolulu", 1h))
  tab = open_blank_tab()
  tab.set_time_zone(zone)
  tab.visit("/?screen=pickup")
  tab.click("Try a sample list")
  tab.visit(
    each(
      "/",
      "/?screen=series",
      "/?screen=pickup",
      "/?screen=reservations",
      "/?work=a-bonded-death",
    )
  )

  wait(until_midnight + 2m)
  left_open = tab.screen()
  tab.reload()
  expect left_open == tab.screen()
}
