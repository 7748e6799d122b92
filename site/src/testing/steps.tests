// Steps that several screens' tests take.
import test_tabs { BrowserTab, css, in_row, open_tab }

pub fn show(tab: BrowserTab, screen: Str) { tab.click(css("nav a[href='/?screen={screen}']")) }

pub fn want(tab: BrowserTab, titles: [Text]) {
  tab.click("Catalog")
  for title in titles { tab.click("Add to list: {title}") }
  show(tab, "pickup")
}

pub fn take_home(tab: BrowserTab, titles: [Text]) {
  for title in titles { tab.click("In my bag: {title}") }
  tab.click("Finish this trip")
}

pub fn wait_for(tab: BrowserTab, titles: [Text]) {
  want(tab, titles)
  tab.click("Reservations")
}

pub fn reserve(tab: BrowserTab, title: Str) { tab.click(in_row(title, css(".controls input"))) }

pub fn open_sample() -> BrowserTab {
  tab = open_tab("/?screen=pickup")
  tab.click("Try a sample list")
  tab
}

pub fn open_work(tab: BrowserTab, title: Str) {
  tab.click("Catalog")
  tab.click(css("h3 a", text: title))
}

pub fn toggle_choice(tab: BrowserTab, title: Str, box: Str) {
  open_work(tab, title)
  tab.click(box)
}

// Gives the summary, and then each stop with its editions, their marks and the works they supply.
pub fn trip(tab: BrowserTab) -> Text {
  show(tab, "pickup")
  tab.texts(css("hgroup p, .stop h2, .pick .edition, .chosen, .pick .supplied")).join(" | ")
}

// Gives the headings and the lines of the reservations screen.
pub fn reservations(tab: BrowserTab) -> List<Text> {
  tab.texts(css("main h2, .summary, .request :is(strong, .edition, .days, .supplied, .late)"))
}
