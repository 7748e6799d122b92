import test_tabs { css, open_blank_tab, open_tab, wait }
import ../testing/steps { reserve, wait_for }

with test_tabs

test "the date moves on in a tab that's left open" {
  tab = open_tab("/?work=please-hold")
  wait(72h)
  expect tab.texts(css(".verdict .wait, .expected"))
    == ["Likely tomorrow", "Yours around Mar 5, 2027"]
}

test "a reservation and the next trip come no nearer in a tab that's left open" {
  set_time_limit(2m)
  tab = open_tab("/")
  wait_for(tab, ["A Bonded Death"])
  reserve(tab, "A Bonded Death")
  dates = css(".date, .request:has(:checked) :is(.days, .expected)")
  expect tab.texts(dates) == ["On March 22, 2027", "5 days", "around March 6, 2027"]

  wait(24h * 21)
  expect tab.texts(dates) == ["On April 12, 2027", "5 days", "around March 27, 2027"]
  left_open = tab.screen()
  tab.reload()
  expect tab.screen() == left_open
}

test "minutes after the reader's midnight, each screen says what a reload would" {
  set_time_limit(120s)
  (zone, until_midnight) = each(("UTC", 15h), ("Asia/Tokyo", 6h), ("Pacific/Honolulu", 1h))
  tab = open_blank_tab()
  tab.set_time_zone(zone)
  tab.visit("/?screen=pickup")
  tab.click("Try a sample list")
  tab.visit(
    each(
      "/",
      "/?screen=series",
      "/?screen=pickup",
      "/?screen=reservations",
      "/?work=a-bonded-death",
    )
  )

  wait(until_midnight + 2m)
  left_open = tab.screen()
  tab.reload()
  expect left_open == tab.screen()
}
