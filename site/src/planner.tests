import test_tabs { css, open_tab }
import ./page_helpers { aim, heading_of, open_crossing, picked, plan_of }

with test_tabs

test "a heading and a pace set the walker's arrow" {
  tab = open_crossing(1)
  expect heading_of(tab, "Ada") == "45"
  aim(tab, "Ada", "90")
  expect tab.attribute(css(".shaft"), "d") == "M -6500 6500 L -3500 6500"
  tab.click("Hurry, Ada")
  expect tab.attribute(css(".shaft"), "d") == "M -6500 6500 L -2500 6500"
  expect plan_of(tab) == "90.hurry"
}

test "headings wrap round at north" {
  tab = open_crossing(1)
  aim(tab, "Ada", "720")
  expect heading_of(tab, "Ada") == "0"
  tab.click("Turn Ada left")
  expect heading_of(tab, "Ada") == "359"
  tab.click("Turn Ada right")
  expect heading_of(tab, "Ada") == "0"
  aim(tab, "Ada", "-90")
  expect heading_of(tab, "Ada") == "270"
}

test "a heading that isn't a number, or that comes round to the same, is put back" {
  tab = open_crossing(1)
  aim(tab, "Ada", each("", "north", "4.5", "405"))
  tab.click("Walk, Ada")
  expect heading_of(tab, "Ada") == "45"
}

test "one walker's controls pick that walker, and leave the others alone" {
  tab = open_crossing(4)
  tab.click("Turn Bo right")
  expect heading_of(tab, "Ada") == "133" and heading_of(tab, "Bo") == "48"
  expect picked(tab) == ["2 Bo"]
}

test "going from three walkers to one picks the one that's there" {
  tab = open_crossing(9)
  tab.click("3 Cy")
  tab.click("Crossing 1")
  expect picked(tab) == ["1 Ada"]
}

test "the forecast shows a dead end, or whom the walker will meet and where" {
  tab = open_crossing(1)
  aim(tab, "Ada", "270")
  expect tab.texts(css("p.forecast")) == ["Will meet nobody, and go straight on."]
  expect tab.attribute(css(".forecast .dashes"), "points") == "-6500,6500 -9500,6500"
  expect tab.count(css(".dead-end")) == 1 and tab.count(css(".meeting")) == 0

  // At 45 degrees, 47 strides of 106 mm each way lead to (-1518, 1518), and she turns due north.
  aim(tab, "Ada", "45")
  expect tab.texts(css("p.forecast")) == ["Will step left for Dr. Sato (4) at 4.7 s."]
  expect tab.attribute(css(".forecast .dashes"), "points") == "-6500,6500 -1518,1518 -1518,-1482"
  expect tab.count(css(".dead-end")) == 0 and tab.texts(css(".meeting")) == ["4"]
}

test "a forecast with no meeting tells a planter from a light that changes first" {
  tab = open_tab("/?crossing=6&plan=321.amble-47.walk")
  expect tab.texts(css("p.forecast"))
    == ["Will meet nobody before the light changes.", "Will meet nobody, and stop at a planter."]
}

test "undo and redo go through the changes that were made to this crossing" {
  tab = open_crossing(1)
  tab.click("Walk, Ada")
  expect tab.is_disabled("Undo")
  aim(tab, "Ada", "90")
  tab.click("Turn Ada right")
  tab.click("Undo")
  tab.click("Undo")
  expect heading_of(tab, "Ada") == "45" and tab.is_disabled("Undo")
  tab.click("Redo")
  expect heading_of(tab, "Ada") == "90"

  tab.click("Crossing 4")
  expect tab.is_disabled("Undo") and tab.is_disabled("Redo")
  tab.click("Crossing 1")
  expect heading_of(tab, "Ada") == "90"
}

test "a stranger's route is drawn as if they were left alone, and their ghost where they'll be met" {
  tab = open_crossing(1)

  // Dr. Sato's stride is (-155, -125). He meets Ada after 47 of them, or the edge after 118.
  expect tab.attribute(css(".meeting .figure"), "transform") == "translate(1515 2925)"
  expect tab.count(
    css(`.crowd-route .dots[points="8800,8800 -9490,-5950"][stroke-dasharray="0 2000"]`)
  ) == 1
}

test "par is shown before the release" { expect open_crossing(3).is_visible("Par: 2 sidesteps") }
