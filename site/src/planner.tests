import test_tabs { css }
import ./page_helpers { aim, heading_of, open_crossing }

with test_tabs

test "a heading and a pace set the walker's arrow" {
  tab = open_crossing(1)
  expect heading_of(tab, "Ada") == "45"
  aim(tab, "Ada", "90")
  expect tab.attribute(css(".shaft"), "d") == "M -6500 6500 L -3500 6500"
  tab.click("Hurry, Ada")
  expect tab.attribute(css(".shaft"), "d") == "M -6500 6500 L -2500 6500"
  expect tab.texts(css(".segmented [aria-pressed=true]")) == ["Hurry"]
}

test "headings wrap round at north" {
  tab = open_crossing(1)
  aim(tab, "Ada", "720")
  expect heading_of(tab, "Ada") == "0"
  tab.click("Turn Ada left")
  expect heading_of(tab, "Ada") == "359"
  tab.click("Turn Ada right")
  expect heading_of(tab, "Ada") == "0"
  aim(tab, "Ada", "-90")
  expect heading_of(tab, "Ada") == "270"
}

test "a heading that isn't a number, or that comes round to the same, is put back" {
  tab = open_crossing(1)
  aim(tab, "Ada", each("", "north", "4.5", "405"))
  tab.click("Walk, Ada")
  expect heading_of(tab, "Ada") == "45"
}

test "one walker's controls pick that walker, and leave the others alone" {
  tab = open_crossing(4)
  tab.click("Turn Bo right")
  expect heading_of(tab, "Ada") == "133" and heading_of(tab, "Bo") == "48"
  expect tab.texts(css(".name[aria-pressed=true]")) == ["2 Bo"]
}

test "going from three walkers to one picks the one that's there" {
  tab = open_crossing(9)
  tab.click("3 Cy")
  tab.click("Crossing 1")
  expect tab.texts(css(".name[aria-pressed=true]")) == ["1 Ada"]
}
