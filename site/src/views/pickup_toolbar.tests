import random
import test_tabs { BrowserTab, css, open_blank_tab }
import ../testing/saves { draw_list, replace_list }
import ../testing/steps { open_sample, take_home }

with test_tabs

test "ticking off the sample list, and unticking it, moves none of its boxes" {
  set_time_limit(2m)
  tab = open_sample()
  tab.resize(each(320, 390, 768, 1024, 1280), 2400)
  (titles, before) = (tab.texts(css(".pick strong")), tab.bounding_boxes(css(".pick input")))
  expect titles.size == 5
  for i, title in titles + titles.reversed() {
    tab.click("In my bag: {title}")
    expect tab.bounding_boxes(css(".pick input")) == before
    expect tab.is_visible("Finish this trip") == (i < 9)
  }
}

const every_line = ".pick, .loan, .not-today .work"

// These are measured from the top of the page, so that scrolling can't hide a move.
fn places_of_lines(tab: BrowserTab, widths: [Int]) -> List<F64> {
  widths.flat_map(width => {
    tab.resize(width, 800)
    top = tab.bounding_box(css(".masthead")).y
    tab.bounding_boxes(css(every_line)).map(line => line.y - top)
  })
}

test "a tick that changes no line's words moves no line, whatever the list and the width" {
  set_time_limit(5m)
  (seed, volumes_at_home) = each((1, 0), (2, 0), (3, 1), (4, 2))
  var rng = random.new(seed)
  tab = open_blank_tab()
  if seed % 2 == 0 { tab.add_touch_screen() }
  tab.visit("/?screen=pickup")
  replace_list(tab, draw_list(edit rng) + draw_list(edit rng) + draw_list(edit rng))
  if volumes_at_home > 0 {
    take_home(tab, tab.texts(css(".pick strong"))[..volumes_at_home])
  }

  var titles = tab.texts(css(".pick strong")), compared = 0
  rng.shuffle(edit titles)
  widths = [320, 321 + rng.below(150), 471 + rng.below(400), 871 + rng.below(500)]
  var words = tab.texts(css(every_line)), places = places_of_lines(tab, widths)
  for title in titles + titles {
    tab.click("In my bag: {title}")
    (new_words, new_places) = (tab.texts(css(every_line)), places_of_lines(tab, widths))
    if new_words == words {
      expect new_places == places
      compared += 1
    }

    (words, places) = (new_words, new_places)
  }

  expect compared >= 8
}
