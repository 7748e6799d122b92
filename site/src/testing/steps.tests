// Steps that several screens' tests take.
import test_tabs { BrowserTab, css, in_row }

pub fn show(tab: BrowserTab, screen: Str) { tab.click(css("nav a[href='/?screen={screen}']")) }

pub fn want(tab: BrowserTab, titles: [Text]) {
  tab.click("Catalog")
  for title in titles { tab.click("Add to list: {title}") }
  show(tab, "pickup")
}

pub fn take_home(tab: BrowserTab, titles: [Text]) {
  for title in titles { tab.click("In my bag: {title}") }
  tab.click("Finish this trip")
}

pub fn wait_for(tab: BrowserTab, titles: [Text]) {
  want(tab, titles)
  tab.click("Reservations")
}

pub fn reserve(tab: BrowserTab, title: Str) { tab.click(in_row(title, css(".controls input"))) }
