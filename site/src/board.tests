import test_tabs { css, open_tab }
import ./page_helpers { aim, heading_of, open_crossing, picked, plan_of, point_to }
import ./puzzles

with test_tabs

test "a drag aims the walker at the pointer, until it's let go" {
  tab = open_crossing(1)
  point_to(tab, 8000, 6500)
  expect heading_of(tab, "Ada") == "45"
  tab.pointer_down()
  expect heading_of(tab, "Ada") == "90"
  point_to(tab, -6500, -8000)
  tab.pointer_up()
  point_to(tab, 0, 0)
  expect heading_of(tab, "Ada") == "0"

  // The whole drag is one change.
  tab.click("Undo")
  expect heading_of(tab, "Ada") == "45" and tab.is_disabled("Undo")
}

test "a press on a walker picks them without turning anyone" {
  tab = open_crossing(4)
  point_to(tab, -6900, 6300)
  tab.pointer_down()
  point_to(tab, -6800, 6400)
  expect heading_of(tab, "Ada") == "133" and heading_of(tab, "Bo") == "47"
  point_to(tab, 8000, 6000)
  tab.pointer_up()
  expect heading_of(tab, "Ada") == "133" and heading_of(tab, "Bo") == "90"
}

test "the tip of a walker's arrow picks them too, and a drag from there aims them" {
  tab = open_crossing(4)
  point_to(tab, -4306, 3954)
  tab.pointer_down()
  tab.pointer_up()
  expect picked(tab) == ["2 Bo"] and plan_of(tab) == "133.walk-47.walk"
  expect tab.stored(:local, "progress") is none and tab.is_disabled("Undo")

  tab.click("1 Ada")
  point_to(tab, -4306, 3954)
  tab.pointer_down()
  point_to(tab, 0, 6000)
  tab.pointer_up()
  expect picked(tab) == ["2 Bo"] and plan_of(tab) == "133.walk-90.walk"
}

test "Undo in the middle of a drag ends it and takes it back, and Redo saves it again" {
  tab = open_crossing(1)
  point_to(tab, 8000, 6500)
  tab.pointer_down()
  expect plan_of(tab) == "90.walk"
  tab.press("ctrl+z")
  point_to(tab, -6500, -8000)
  tab.pointer_up()
  expect plan_of(tab) == "45.walk" and tab.is_disabled("Undo")
  tab.click("Redo")
  tab.reload()
  expect plan_of(tab) == "90.walk"
}

test "a key that changes the pace ends a drag, but not if there's no pace to change to" {
  (pace, after) = each(("walk", "90.hurry"), ("hurry", "0.hurry"))
  tab = open_tab("/?crossing=1&plan=45.{pace}")
  point_to(tab, 8000, 6500)
  tab.pointer_down()
  tab.press("up")
  point_to(tab, -6500, -8000)
  tab.pointer_up()
  expect plan_of(tab) == after
}

test "a second finger is ignored, and an interrupted touch puts the aim back" {
  tab = open_crossing(1)
  tab.resize(390, 800)
  tab.finger_down(css("#board"), 8000, 6500)
  tab.finger_down(css("#board"), -6500, -8000, finger: 2)
  tab.finger_move(css("#board"), -6000, -8000, finger: 2)
  tab.finger_up(finger: 2)
  expect heading_of(tab, "Ada") == "90"
  tab.cancel_touch()
  expect heading_of(tab, "Ada") == "45"
}

test "an interrupted touch puts a link's plan back, and saves nothing over your own" {
  tab = open_tab("/?crossing=1&plan=200.amble")
  tab.finger_down(css("#board"), 8000, 6500)
  expect heading_of(tab, "Ada") == "90"
  tab.cancel_touch()
  expect heading_of(tab, "Ada") == "200" and tab.stored(:local, "progress") is none
  tab.reload()
  expect heading_of(tab, "Ada") == "45"
}

test "however a touch ends, it doesn't bring back a plan that another tab changed meanwhile" {
  (first, second) = (open_crossing(4), open_crossing(4))
  first.finger_down(css("#board"), 8000, F64(puzzles.all[3].party[0].position.y))
  expect heading_of(first, "Ada") == "90"
  aim(second, "Bo", "102")
  each(first.cancel_touch(), first.finger_up())
  first.click("Turn Ada right")
  first.reload()
  expect heading_of(first, "Ada") == "134" and heading_of(first, "Bo") == "102"
}
