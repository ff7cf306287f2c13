import test_tabs { BrowserTab, css, open_tab }
import ./page_helpers { ask_hint, heading_of, open_crossing, run_to_end }

with test_tabs

fn said(tab: BrowserTab) -> List<Text> { tab.texts(css(".hint p")) }

// The plan on show, as a link would have it.
fn plan_of(tab: BrowserTab) -> Text {
  paces = tab.texts(css(".segmented [aria-pressed=true]"))
  List
    .filled_by(paces.size, who => {
      "{heading_of(tab, ["Ada", "Bo", "Cy"][who])}.{paces[who].lower_ascii()}"
    })
    .join("-")
}

test "a hint gives one walker's pace and a fan of headings, and changes nothing" {
  tab = open_crossing(4)
  ask_hint(tab, "Ada")
  expect tab.texts(css(".hint span")) == ["Hurry, between 100° and 120°."]
  expect tab.attribute(css(".fan"), "d")
    == "M -6500 -6000 L 2363 -4438 A 9000 9000 0 0 1 1294 -1500 Z"
  expect heading_of(tab, "Ada") == "133"

  tab.click("Crossing 5")
  expect tab.count(css(".hint")) == 0 and tab.count(css(".fan")) == 0
}

test "showing every walker's answer solves the crossing" {
  tab = open_crossing(4)
  for name in ["Ada", "Bo"] {
    ask_hint(tab, name)
    tab.click("Show me {name}'s answer")
  }

  run_to_end(tab)
  expect tab.count(css(".stars .earned")) == 3
}

test "asking saves nothing, and Show me saves a plan but earns no stars until it's released" {
  tab = open_tab("/?crossing=1&plan=66.walk")
  ask_hint(tab, "Ada")
  expect said(tab) == ["Walk, between 60° and 80°.", "Can get everyone home, with 3 stars"]
  expect plan_of(tab) == "66.walk" and tab.stored(:local, "progress") is none

  tab.click("Show me Ada's answer")
  expect plan_of(tab) == "70.walk"
  expect tab.count(css("nav .won")) == 0 and not tab.is_visible("My best plan")
  ask_hint(tab, "Ada")
  expect said(tab) == ["This plan needs no hint."] and tab.count(css(".fan, .hint button")) == 0

  tab.reload()
  expect plan_of(tab) == "70.walk" and said(tab) == []
}

test "hints lead from one walker to the next, and only the last is on show" {
  tab = open_crossing(4)
  ask_hint(tab, "Ada")
  expect said(tab) == ["Hurry, between 100° and 120°.", "Can get 1 of 2 home"]
  tab.click("Show me Ada's answer")
  expect plan_of(tab) == "119.hurry-47.walk"

  ask_hint(tab, "Ada")
  expect said(tab) == ["Ada can't do better alone. Try Bo."] and tab.count(css(".fan")) == 0
  ask_hint(tab, "Bo")
  expect said(tab) == ["Walk, between 100° and 120°.", "Can get everyone home, with 3 stars"]
  expect tab.count(css(".fan.tint-1")) == 1
    and tab.texts(css(".name[aria-pressed=true]")) == ["2 Bo"]
  tab.click("Show me Bo's answer")
  expect plan_of(tab) == "119.hurry-102.walk"
}

test "a hint builds on the walker who's already home" {
  set_time_limit(120s)
  tab = open_tab("/?crossing=8&plan=312.amble-146.amble-340.amble")
  ask_hint(tab, "Bo")
  expect said(tab) == ["Bo can't do better alone. Try Ada."]
  ask_hint(tab, "Ada")
  expect said(tab) == ["Hurry, between 340° and 0°.", "Can get 2 of 3 home"]
  tab.click("Show me Ada's answer")
  expect plan_of(tab) == "344.hurry-146.amble-340.amble"
  run_to_end(tab)
  expect tab.texts(css(".outcome h3")) == ["2 of 3 got home"]
}

test "a group's hint has a fan for each of them, and Show me is one step" {
  set_time_limit(120s)
  tab = open_tab("/?crossing=7&plan=291.hurry-12.walk-323.walk")
  ask_hint(tab, "Cy")
  expect said(tab) == [
    "Ada and Bo must change together.", "Ada: Hurry, between 320° and 340°.",
    "Bo: Walk, between 20° and 40°.", "Can get everyone home, with 2 stars",
  ]
  expect tab.count(css(".fan")) == 2 and tab.count(css(".fan.tint-2")) == 0

  tab.click("Show me Ada and Bo's answer")
  expect plan_of(tab) == "334.hurry-21.walk-323.walk"
  tab.click("Undo")
  expect plan_of(tab) == "291.hurry-12.walk-323.walk" and tab.count(css(".fan")) == 2
  tab.click("Redo")

  ask_hint(tab, "Cy")
  expect said(tab) == ["Walk, between 320° and 340°.", "Can get everyone home, with 3 stars"]
  tab.click("Show me Cy's answer")
  expect plan_of(tab) == "334.hurry-21.walk-320.walk"
}
