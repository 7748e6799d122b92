import test_tabs { BrowserTab, css, open_tab }
import ./steps { show_list }

with test_tabs

// Whether some notice is wholly in a window of this size, and clear of the box.
fn is_in_sight(tab: BrowserTab, box: Str, width: Int, height: Int) -> Bool {
  tab.bounding_boxes(css(".set-aside")).any(notice => {
    notice.x >= 0.0
      and notice.x + notice.width <= F64(width)
      and notice.y >= 0.0
      and notice.y + notice.height <= F64(height)
      and not notice.overlaps(tab.bounding_box(box))
  })
}

const single = "Take this copy: Paperback, 2004, at Millbrook"

const left_out = "Another volume on your pickup list covers The Pilot’s Widow, "
  + "so the copy that you chose is left out."

fn open_widow_on_phone() -> BrowserTab {
  tab = open_tab("/")
  tab.resize(390, 800)
  tab.click("Add to list: Low Water")
  tab.click(css("h3 a", text: "The Pilot’s Widow"))
  tab
}

test "on a phone, the notice is in the window when its box is ticked, and the box stays still" {
  tab = open_widow_on_phone()
  before = tab.bounding_box(single)
  expect before.y + before.height < 800.0
  tab.click(single)
  expect tab.bounding_box(single) == before and is_in_sight(tab, single, 390, 800)
  expect tab.texts(css(".set-aside")).all(words => words == left_out)

  show_list(tab)
  expect tab.texts(css(".pick strong, .supplied"))
    == ["The Tide Office Omnibus", "Low Water", "The Pilot’s Widow"]
}
