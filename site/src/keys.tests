import test_tabs
import ./page_helpers { clock_of, heading_field, heading_of, open_crossing, plan_of }

with test_tabs

test "a plan can be made from the keyboard" {
  tab = open_crossing(4)
  for key in ["2", "shift+right", "left", "up", "up", "1", "down", "3"] { tab.press(key) }
  expect plan_of(tab) == "133.amble-56.hurry"
  tab.press("ctrl+z")
  expect plan_of(tab) == "133.walk-56.hurry"
}

test "during a replay the arrows move through time, and leave the plan alone" {
  tab = open_crossing(1)
  for key in ["r", "left", "shift+right", "right", "up", "ctrl+z"] { tab.press(key) }
  expect clock_of(tab) == "1.1 s"
  tab.press("r")
  expect heading_of(tab, "Ada") == "45" and tab.is_disabled("Undo")
}

test "keys do nothing while a heading is being typed, or the rules are open" {
  tab = open_crossing(1)
  tab.press_in(heading_field("Ada"), "left")
  tab.click("How to play")
  tab.press("r")
  expect tab.is_visible("One walker to a door.")
  tab.press("escape")
  expect not tab.is_visible("One walker to a door.")
  expect heading_of(tab, "Ada") == "45" and tab.is_visible("Release")
}
