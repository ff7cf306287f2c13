import test_tabs { BrowserTab, css, open_tab, wait }
import ./page_helpers {
  aim, ask_hint, awards, has_no_hint, heading_of, hint_words, locked, open_crossing, picked,
  plan_of, run_to_end, stars_shown,
}

with test_tabs

test "a hint gives one walker's pace and a fan of headings, and changes nothing" {
  tab = open_crossing(4)
  ask_hint(tab, "Ada")
  expect tab.texts(css(".hint span")) == ["Hurry, between 100° and 120°."]
  expect tab.attribute(css(".fan"), "d")
    == "M -6500 -6000 L 2363 -4438 A 9000 9000 0 0 1 1294 -1500 Z"
  expect heading_of(tab, "Ada") == "133"

  tab.click("Crossing 5")
  expect has_no_hint(tab)
}

test "showing every walker's answer solves the crossing" {
  set_time_limit(120s)
  tab = open_crossing(4)
  for name in ["Ada", "Bo"] {
    ask_hint(tab, name)
    tab.click("Show me {name}'s answer")
  }

  run_to_end(tab)
  expect awards(tab).size == 3
}

test "asking saves nothing, and Show me saves a plan but earns no stars until it's released" {
  tab = open_tab("/?crossing=1&plan=66.walk")
  ask_hint(tab, "Ada")
  expect hint_words(tab) == ["Walk, between 60° and 80°.", "Can get everyone home, with 3 stars"]
  expect plan_of(tab) == "66.walk" and tab.stored(:local, "progress") is none

  tab.click("Show me Ada's answer")
  expect plan_of(tab) == "70.walk"
  expect stars_shown(tab) == 0 and not tab.is_visible("My best plan")
  ask_hint(tab, "Ada")
  expect hint_words(tab) == ["This plan needs no hint."]
    and tab.count(css(".fan, .hint button")) == 0

  tab.reload()
  expect plan_of(tab) == "70.walk" and hint_words(tab) == []
}

test "hints lead from one walker to the next, and only the last is on show" {
  set_time_limit(120s)
  tab = open_crossing(4)
  ask_hint(tab, "Ada")
  expect hint_words(tab) == ["Hurry, between 100° and 120°.", "Can get 1 of 2 home"]
  tab.click("Show me Ada's answer")
  expect plan_of(tab) == "119.hurry-47.walk"

  ask_hint(tab, "Ada")
  expect hint_words(tab) == ["Ada can't do better alone. Try Bo."] and tab.count(css(".fan")) == 0
  ask_hint(tab, "Bo")
  expect hint_words(tab) == ["Walk, between 100° and 120°.", "Can get everyone home, with 3 stars"]
  expect tab.count(css(".fan.tint-1")) == 1 and picked(tab) == ["2 Bo"]
  tab.click("Show me Bo's answer")
  expect plan_of(tab) == "119.hurry-102.walk"
}

test "a hint builds on the walker who's already home" {
  set_time_limit(120s)
  tab = open_tab("/?crossing=8&plan=312.amble-146.amble-340.amble")
  ask_hint(tab, "Bo")
  expect hint_words(tab) == ["Bo can't do better alone. Try Ada."]
  ask_hint(tab, "Ada")
  expect hint_words(tab) == ["Hurry, between 340° and 0°.", "Can get 2 of 3 home"]
  tab.click("Show me Ada's answer")
  expect plan_of(tab) == "344.hurry-146.amble-340.amble"
  run_to_end(tab)
  expect tab.texts(css(".outcome h3")) == ["2 of 3 got home"]
}

test "a group's hint has a fan for each of them, and Show me is one step" {
  set_time_limit(120s)
  tab = open_tab("/?crossing=7&plan=291.hurry-12.walk-323.walk")
  ask_hint(tab, "Cy")
  expect hint_words(tab) == [
    "Ada and Bo must change together.", "Ada: Hurry, between 320° and 340°.",
    "Bo: Walk, between 20° and 40°.", "Can get everyone home, with 2 stars",
  ]
  expect tab.count(css(".fan")) == 2 and tab.count(css(".fan.tint-2")) == 0

  tab.click("Show me Ada and Bo's answer")
  expect plan_of(tab) == "334.hurry-21.walk-323.walk"
  tab.click("Undo")
  expect plan_of(tab) == "291.hurry-12.walk-323.walk" and tab.count(css(".fan")) == 2
  tab.click("Redo")

  ask_hint(tab, "Cy")
  expect hint_words(tab) == ["Walk, between 320° and 340°.", "Can get everyone home, with 3 stars"]
  tab.click("Show me Cy's answer")
  expect plan_of(tab) == "334.hurry-21.walk-320.walk"
}

test "a hint stays while its fan is searched, and goes for good when someone else is turned" {
  tab = open_crossing(4)
  ask_hint(tab, "Ada")
  aim(tab, "Ada", "110")
  tab.click("Hurry, Ada")
  tab.click("Walk, Bo")
  tab.click("Release")
  tab.click("Adjust the plan")
  expect hint_words(tab) == ["Hurry, between 100° and 120°.", "Can get 1 of 2 home"]
  expect tab.count(css(".fan")) == 1

  tab.click("Turn Bo right")
  expect has_no_hint(tab)
  tab.click("Undo")
  expect plan_of(tab) == "110.hurry-47.walk" and has_no_hint(tab)
}

// The next tests are on crossing 6, which has no crowd and so is the quickest to search.
fn open_two_of_us() -> BrowserTab { open_tab("/?crossing=6&plan=321.walk-64.hurry") }

const amble_north: List<Text> = ["Amble, between 340° and 0°.", "Can get 1 of 2 home"]

test "a hint goes however the other walker's aim comes to change" {
  tab = open_tab("/?crossing=6&plan=354.hurry-34.hurry")
  run_to_end(tab)
  tab.visit("/?crossing=6&plan=321.walk-63.hurry")
  tab.click("Turn Bo right")
  tab.click("Turn Bo right")
  tab.click("Undo")
  ask_hint(tab, "Ada")
  expect hint_words(tab) == amble_north

  match each("Undo", "Redo", "My best plan", "Amble, Bo", "key", "tab", "tab in a replay") {
    "key" => {
      tab.press("2")
      tab.press("left")
    }
    "tab" => open_crossing(6).click("Turn Bo left")
    "tab in a replay" => {
      tab.click("Release")
      open_crossing(6).click("Turn Bo left")
      tab.click("Adjust the plan")
    }
    button => tab.click(button)
  }

  expect has_no_hint(tab)
}

test "a hint outlasts another tab's change to its own walker, and still keeps its promise" {
  tab = open_two_of_us()
  tab.click("Turn Ada left")
  ask_hint(tab, "Ada")
  other = open_crossing(6)
  aim(other, "Ada", "200")
  expect plan_of(tab) == "200.walk-64.hurry"
    and hint_words(tab) == amble_north
    and has_no_hint(other)

  tab.click("Show me Ada's answer")
  expect plan_of(other) == "353.amble-64.hurry"
  run_to_end(tab)
  expect tab.texts(css(".outcome h3")) == ["1 of 2 got home"]
}

test "a drag of someone else takes a hint away, even if it's interrupted" {
  tab = open_two_of_us()
  ask_hint(tab, "Ada")
  tab.click("2 Bo")
  expect hint_words(tab) == amble_north
  tab.finger_down(css("#board"), 0, 9000)
  tab.cancel_touch()
  expect plan_of(tab) == "321.walk-64.hurry" and has_no_hint(tab)
}

test "asking in the middle of a drag doesn't save it" {
  tab = open_two_of_us()
  tab.finger_down(css("#board"), 0, 9000)
  expect heading_of(tab, "Ada") == "254"
  each(tab.press_in("Hint for Bo", "enter"), tab.click("Hint for Bo"))
  expect tab.count(css(".hint")) == 1
  tab.cancel_touch()
  expect plan_of(tab) == "321.walk-64.hurry" and tab.stored(:local, "progress") is none
}

test "a hint with no fan outlasts a release, but goes at any change" {
  set_time_limit(120s)
  (link, message) = each(
    ("crossing=6&plan=354.hurry-34.hurry", "This plan needs no hint."),
    ("crossing=4&plan=119.hurry-47.walk", "Ada can't do better alone. Try Bo."),
  )
  tab = open_tab("/?{link}")
  ask_hint(tab, "Ada")
  tab.click("Release")
  tab.click("Adjust the plan")
  expect hint_words(tab) == [message]
  tab.click(each("Turn Ada left", "Turn Bo left"))
  expect has_no_hint(tab)
}

test "opening the same crossing again clears its hint" {
  tab = open_crossing(1)
  ask_hint(tab, "Ada")
  expect not has_no_hint(tab)
  tab.click("Crossing 1")
  expect has_no_hint(tab)
}

test "asking leaves what's saved, Undo and Redo as they were" {
  tab = open_crossing(1)
  tab.click("Turn Ada left")
  tab.click("Undo")
  before = tab.stored(:local, "progress")
  ask_hint(tab, "Ada")
  expect tab.stored(:local, "progress") == before and tab.is_disabled("Undo")
  tab.click("Redo")
  expect plan_of(tab) == "44.walk"
}

test "the page responds while it looks, and a change abandons the search" {
  set_time_limit(120s)
  tab = open_crossing(9)
  expect plan_of(tab) == "54.walk-218.walk-37.walk"
  tab.click("Hint for Ada")
  expect hint_words(tab) == ["Looking…"]
  tab.click("Turn Bo right")
  expect heading_of(tab, "Bo") == "219" and has_no_hint(tab)
  wait(1m)
  expect has_no_hint(tab)

  tab.click("Undo")
  ask_hint(tab, "Ada")
  expect hint_words(tab) == ["Walk, between 40° and 60°.", "Can get 2 of 3 home"]
  tab.click("Show me Ada's answer")
  expect plan_of(tab) == "45.walk-218.walk-37.walk"
}

test "a search is abandoned by turning its own walker, releasing or opening a crossing" {
  tab = open_two_of_us()
  tab.click("Hint for Ada")
  expect hint_words(tab) == ["Looking…"]
  for button in each(
    ["Turn Ada left", "Undo"],
    ["Release", "Adjust the plan"],
    ["Crossing 6", "1 Ada"],
  ) {
    tab.click(button)
  }

  wait(1m)
  expect has_no_hint(tab)
}

test "a search gives way to the next one that's asked for" {
  tab = open_two_of_us()
  tab.click("Hint for Bo")
  expect hint_words(tab) == ["Looking…"]
  tab.click("Hint for Ada")
  expect hint_words(tab) == ["Looking…"]
  wait(1m)
  expect hint_words(tab) == amble_north
}

test "a hint can be followed by keyboard, and fits a phone" {
  set_time_limit(120s)
  tab = open_tab("/?crossing=7&plan=291.hurry-12.walk-323.walk")
  tab.resize(320, 640)
  tab.press_in("Hint for Ada", "enter")
  wait(1s)
  expect not tab.overflows_horizontally(css("html, .hint"))
  tab.press("tab")
  tab.press("enter")
  expect plan_of(tab) == "334.hurry-21.walk-323.walk"
}

test "a locked walker gets the same hint, but no Show me until they're unlocked" {
  tab = open_two_of_us()
  for button in each(
    ["Lock Ada", "Lock Bo", "Hint for Ada"],
    ["Hint for Ada", "Lock Ada", "Lock Bo"],
  ) {
    tab.click(button)
  }

  wait(1s)
  expect hint_words(tab) == amble_north + ["Unlock Ada first"] and tab.count(css(".fan")) == 1
  expect not tab.is_visible("Show me Ada's answer")

  tab.click("Lock Ada")
  tab.click("Show me Ada's answer")
  expect plan_of(tab) == "353.amble-64.hurry" and locked(tab) == ["Bo"]

  // Now the hint would change nobody, so a lock isn't in its way.
  tab.click("Lock Ada")
  expect hint_words(tab) == amble_north and tab.is_visible("Show me Ada's answer")
}

test "a group's Show me waits for just the locked walkers whom it would change" {
  set_time_limit(120s)
  tab = open_tab("/?crossing=7&plan=291.hurry-12.walk-323.walk")
  ask_hint(tab, "Cy")
  tab.resize(320, 640)
  for name in ["Ada", "Bo", "Cy"] { tab.click("Lock {name}") }
  expect tab.texts(css(".blocked")) == ["Unlock Ada and Bo first"]
  expect not tab.overflows_horizontally(css("html, .hint"))

  tab.click("Lock Ada")
  aim(tab, "Ada", "334")
  tab.click("Lock Ada")
  expect tab.texts(css(".blocked")) == ["Unlock Bo first"] and tab.count(css(".hint button")) == 0

  tab.click("Lock Bo")
  tab.click("Show me Ada and Bo's answer")
  expect plan_of(tab) == "334.hurry-21.walk-323.walk"
  expect locked(tab) == ["Ada", "Cy"]
  run_to_end(tab)
  expect awards(tab).size == 2
}
