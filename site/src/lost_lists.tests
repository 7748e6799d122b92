import test_tabs { css, open_blank_tab, open_tab, wait }
import ./testing/saves { open_with_text, save_before_home, save_text, saved_text, unread_text }
import ./testing/words { loss_notice }

with test_tabs

test "a saved profile that can't be read gives a fresh start, and says so" {
  tab = open_with_text("nonsense", "/")
  expect tab.is_visible("20 of 40 works available now") and tab.count(css(".count")) == 0
  wait(1h)
  expect tab.is_visible(loss_notice)
  tab.click("Dismiss")
  expect not tab.is_visible(loss_notice)
}

const unreadable_texts: List<Text> = [
  "nonsense",
  "",
  save_before_home.first_bytes(150),
  save_before_home.replace("hardback", "scroll"),
  `{"bag":["1"],"home":["1"]}`,
  `{"reserved":["1"],"home":["1"]}`,
  `{"weeks_to_trip":4}`,
  `{"choices":[{"work":"a","volume":"1"},{"work":"a","volume":"2"}]}`,
]

test "whichever screen is opened has the notice if the lists were lost, and only then" {
  set_time_limit(2m)
  address = each("/?query=water", "/?screen=series", "/?screen=pickup", "/?work=turnover", "/lost")
  tab = open_tab(address)
  expect not tab.is_visible(loss_notice)
  for text in unreadable_texts + [save_before_home] {
    save_text(tab, text, is_heard: false)
    tab.reload()
    expect tab.is_visible(loss_notice) == (text != save_before_home)
    if text == save_before_home { continue }

    tab.click("Dismiss")
    tab.reload()
    expect not tab.is_visible(loss_notice) and saved_text(tab) == text
  }
}

test "the notice outlasts saves and reloads, until it's dismissed in any tab" {
  tab = open_with_text("nonsense", "/?screen=pickup")
  for step in ["French", "Series"] {
    tab.click(step)
    expect tab.is_visible(loss_notice)
  }

  tab.reload()
  other = open_tab("/?screen=pickup")
  expect tab.is_visible(loss_notice) and other.is_visible(loss_notice)
  tab.click(each("Dismiss", "OK"))
  expect not tab.is_visible(loss_notice) and not other.is_visible(loss_notice)
  expect tab.is_checked("French") and unread_text(tab) == "nonsense"

  save_text(tab, "nonsense")
  tab.reload()
  expect tab.is_visible(loss_notice)
}

test "an open tab keeps its lists if the saved text goes bad, so it has no notice" {
  tab = open_with_text(save_before_home, "/?screen=pickup")
  save_text(tab, "nonsense", is_heard: each(true, false))
  tab.click("French")
  tab.reload()
  expect tab.texts(css(".supplied")) == ["Low Water"] and not tab.is_visible(loss_notice)
}

test "the notice works when nothing can be saved" {
  tab = open_blank_tab()
  save_text(tab, "nonsense")
  tab.set_storage_full(true)
  tab.visit("/?screen=pickup")
  tab.click("Dismiss")
  expect not tab.is_visible(loss_notice) and saved_text(tab) == "nonsense"
}
