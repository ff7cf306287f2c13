// Steps that the page tests share.
import test_tabs { BrowserTab, css, open_tab }

pub fn open_crossing(number: Int) -> BrowserTab {
  tab = open_tab("/")
  tab.click("Crossing {number}")
  tab
}

pub fn heading_field(name: Str) -> Text { "{name}'s heading, in degrees from north" }

pub fn heading_of(tab: BrowserTab, name: Str) -> Text { tab.value(heading_field(name)) }

pub fn aim(tab: BrowserTab, name: Str, heading: Str) {
  tab.type(heading_field(name), heading)
  tab.press("enter")
}

// Moves the pointer to a place on the street, in millimeters from the middle.
pub fn point_to(tab: BrowserTab, x: F64, y: F64) { tab.point_at(css("#board"), x, y) }
