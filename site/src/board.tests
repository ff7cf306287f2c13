import test_tabs { css }
import ./page_helpers { heading_of, open_crossing, point_to }

with test_tabs

test "a drag aims the walker at the pointer, until it's let go" {
  tab = open_crossing(1)
  point_to(tab, 8000, 6500)
  expect heading_of(tab, "Ada") == "45"
  tab.pointer_down()
  expect heading_of(tab, "Ada") == "90"
  point_to(tab, -6500, -8000)
  tab.pointer_up()
  point_to(tab, 0, 0)
  expect heading_of(tab, "Ada") == "0"

  // The whole drag is one change.
  tab.click("Undo")
  expect heading_of(tab, "Ada") == "45" and tab.is_disabled("Undo")
}

test "a press on a walker picks them without turning anyone" {
  tab = open_crossing(4)
  point_to(tab, -6900, 6300)
  tab.pointer_down()
  point_to(tab, -6800, 6400)
  expect heading_of(tab, "Ada") == "133" and heading_of(tab, "Bo") == "47"
  point_to(tab, 8000, 6000)
  tab.pointer_up()
  expect heading_of(tab, "Ada") == "133" and heading_of(tab, "Bo") == "90"
}

test "a second finger is ignored, and an interrupted touch puts the aim back" {
  tab = open_crossing(1)
  tab.resize(390, 800)
  tab.finger_down(css("#board"), 8000, 6500)
  tab.finger_down(css("#board"), -6500, -8000, finger: 2)
  tab.finger_move(css("#board"), -6000, -8000, finger: 2)
  tab.finger_up(finger: 2)
  expect heading_of(tab, "Ada") == "90"
  tab.cancel_touch()
  expect heading_of(tab, "Ada") == "45"
}
