import test_tabs { css, open_tab, wait }
import ./page_helpers { clock_of, heading_field, heading_of, open_crossing, point_to }

with test_tabs

test "the replay plays, pauses, and stops when the light changes" {
  tab = open_crossing(1)
  expect tab.texts(css(".signal")) == ["16"] and tab.count(css(".signal.green")) == 0
  tab.click("Release")
  wait(1650ms)
  tab.click("Pause")
  wait(5s)
  expect clock_of(tab) == "2.0 s" and tab.texts(css(".signal.green")) == ["14"]

  tab.click("Play")
  wait(15s)
  expect clock_of(tab) == "16.0 s" and tab.texts(css(".signal")) == ["0"]
  expect tab.count(css(".signal.green")) == 0

  tab.click("Slow motion")
  tab.click("Play")
  wait(1100ms)
  expect clock_of(tab) == "0.4 s"
}

test "the timeline shows a walker and their trail at any moment" {
  tab = open_crossing(1)
  tab.click("Release")
  tab.type("Moment of the replay", "57")
  wait(1s)
  expect clock_of(tab) == "5.7 s" and tab.texts(css(".signal")) == ["11"]
  expect tab.attribute(css(".people .party"), "transform") == "translate(-1518 18)"
  expect tab.attribute(css(".trail"), "points") == "-6500,6500 -1518,1518 -1518,18 -1518,18"
}

test "going back to the plan leaves the last trail, and a new release starts from the top" {
  tab = open_crossing(1)
  expect tab.count(css(".last-trail")) == 0
  tab.click("Release")
  tab.click("Skip to the end")
  tab.click("Adjust the plan")
  expect tab.attribute(css(".last-trail"), "points") == "-6500,6500 -1518,1518 -1518,-9582"
  tab.click("Release")
  expect clock_of(tab) == "0.0 s" and tab.is_visible("Pause")
}

test "opening another crossing ends the replay" {
  tab = open_crossing(9)
  tab.click("Release")
  wait(1s)
  tab.click("Crossing 4")
  wait(1s)
  expect tab.is_visible("Release") and tab.count(css(".last-trail")) == 0
}

test "a double click releases once, and the street can't be aimed on during a replay" {
  tab = open_crossing(1)
  tab.double_click("Release")
  point_to(tab, 8000, 6500)
  tab.pointer_down()
  tab.pointer_up()
  tab.click("Adjust the plan")
  expect heading_of(tab, "Ada") == "45"
}

test "a door is taken at the moment that its walker reaches the mat, where their trail ends" {
  tab = open_crossing(1)

  // The heading is left uncommitted in its field, and is still what's released.
  tab.type(heading_field("Ada"), "70")
  tab.click("Release")
  tab.type("Moment of the replay", "147")
  expect tab.count(css(".shop.taken")) == 0
  tab.type("Moment of the replay", "148")
  expect tab.texts(css(".shop.taken")) == ["Bookshop"] and tab.texts(css(".bubble")) == ["Made it!"]
  tab.click("Skip to the end")
  expect tab.attribute(css(".trail"), "points") == "-6500,6500 1200,3695 6996,-8725"
}

test "a walker who's stopped says what's in the way, from that very tick" {
  (link, halt, words) = each(
    ("crossing=6&plan=321.amble-47.walk", 101, "Oh. A planter."),
    ("crossing=4&plan=119.hurry-14.hurry", 108, "Oh. It's full."),
    ("crossing=1&plan=270.walk", 21, "Now what?"),
  )
  tab = open_tab("/?{link}")
  tab.click("Release")
  tab.type("Moment of the replay", "{halt - 1}")
  expect tab.count(css(".bubble")) == 0
  tab.type("Moment of the replay", "{halt}")
  expect tab.texts(css(".bubble")) == [words]
}

test "a release in the middle of a drag fixes the plan, whatever the pointer does next" {
  tab = open_crossing(1)
  point_to(tab, 8000, 6500)
  tab.pointer_down()
  tab.press("r")
  point_to(tab, -6500, -8000)
  tab.pointer_up()
  tab.click("Adjust the plan")
  expect heading_of(tab, "Ada") == "90"
  tab.click("Undo")
  expect heading_of(tab, "Ada") == "45" and tab.is_disabled("Undo")
}
