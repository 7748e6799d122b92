// Loads what earlier versions of the page saved.
import test_tabs { css, open_tab }
import ./testing/saves {
  open_with_text, save_before_choices, save_before_home, save_before_reservations, save_text,
}
import ./testing/steps { reservations, trip }
import ./testing/words { ferry, loss_notice, one_volume }

with test_tabs

test "an earlier version's lists load as they were, with nothing at home" {
  tab = open_with_text(save_before_home, "/?screen=pickup")
  expect tab.texts(css("main h2, .taken strong, .supplied"))
    == ["Central", "The Tide Office Omnibus", "Low Water"]
}

test "an earlier version's lists load as they were, with 3 weeks and no reservations" {
  tab = open_with_text(save_before_reservations, "/?screen=pickup")
  expect tab.texts(css(".loan strong, .toast")) == ["The Tide Office Omnibus"]
  tab.click("Reservations")
  expect tab.value("My next trip is in") == "3"
  tab.click("Central")
  expect reservations(tab)
    == ["Later", "A Bonded Death", "Hardback, 2009, at Saltgate", "53 days", "A Bonded Death"]
}

test "an earlier version's lists load with nothing lost, and no choices" {
  tab = open_with_text(save_before_choices, "/?screen=reservations")
  expect not tab.is_visible(loss_notice)
  expect tab.value("My next trip is in") == "1"
  expect tab.is_checked("I’ve reserved it: A Bonded Death, Hardback, 2009, at Central")
  expect trip(tab) == "{one_volume} | Saltgate | Hardback, 2016 | {ferry}"
}

test "saved ids that the catalog doesn't have are ignored" {
  tab = open_tab("/?screen=pickup")
  save_text(tab, `{"wanted":["gone","turnover","turnover"],"bag":["lost"]}`)
  expect tab.is_visible("1 work in 1 volume, from 1 branch.") and tab.texts(css(".count")) == ["1"]
}
