import test_tabs { css }
import ./page_helpers { heading_of, open_crossing, run_to_end }

with test_tabs

test "a hint gives one walker's pace and a fan of headings, and changes nothing" {
  tab = open_crossing(4)
  tab.click("Hint for Ada")
  expect tab.texts(css(".hint span")) == ["Hurry, between 100° and 120°."]
  expect tab.attribute(css(".fan"), "d")
    == "M -6500 -6000 L 2363 -4438 A 9000 9000 0 0 1 1294 -1500 Z"
  expect heading_of(tab, "Ada") == "133"

  tab.click("Crossing 5")
  expect tab.count(css(".hint")) == 0 and tab.count(css(".fan")) == 0
}

test "showing every walker's answer solves the crossing" {
  tab = open_crossing(4)
  for name in ["Ada", "Bo"] {
    tab.click("Hint for {name}")
    tab.click("Show me {name}'s answer")
  }

  run_to_end(tab)
  expect tab.count(css(".stars .earned")) == 3
}
