import test_tabs { css, open_tab }
import ./page_helpers { aim, heading_of, notices, open_crossing, open_on, plan_of, saved_plan_of }
import ./puzzles

with test_tabs

test "a copied link shows a friend the same plan" {
  tab = open_crossing(4)
  aim(tab, "Bo", "102")
  tab.click("Hurry, Ada")
  tab.click("Copy a link to this plan")
  link = tab.copied() else ""
  expect link.starts_with("http") and link.ends_with("/?crossing=4&plan=133.hurry-102.walk")

  friend = open_tab("/?crossing=4&plan=133.hurry-102.walk", browser: "friend")
  expect friend.texts(css("h2")) == ["Crossing 4 Short Green"]
  expect plan_of(friend) == "133.hurry-102.walk"
}

test "looking at a friend's plan doesn't lose your own" {
  tab = open_crossing(1)
  aim(tab, "Ada", "70")
  other = open_tab("/?crossing=1&plan=200.amble")
  expect heading_of(other, "Ada") == "200"
  other.reload()
  expect heading_of(other, "Ada") == "70"
}

test "comparing a friend's plan with your own, by Undo and Redo, doesn't lose your own" {
  tab = open_crossing(1)
  aim(tab, "Ada", "70")
  tab.visit("/?crossing=1&plan=200.amble")
  tab.click("Undo")
  expect heading_of(tab, "Ada") == "70"
  tab.click("Redo")
  expect heading_of(tab, "Ada") == "200"
  tab.reload()
  expect heading_of(tab, "Ada") == "70"
}

test "undoing a change to a friend's plan makes your own the saved one again" {
  tab = open_crossing(1)
  aim(tab, "Ada", "70")
  tab.visit("/?crossing=1&plan=200.amble")
  tab.click("Turn Ada right")
  tab.click("Undo")
  expect heading_of(tab, "Ada") == "200"
  tab.reload()
  expect heading_of(tab, "Ada") == "70"
}

test "a link is a step only if it isn't your own plan, and a press that changes nothing isn't one" {
  tab = open_crossing(1)
  aim(tab, "Ada", "10")
  tab.visit("/?crossing=1&plan=10.walk")
  expect tab.is_disabled("Undo")

  tab.visit("/?crossing=1&plan=11.walk")
  tab.click("Walk, Ada")
  expect plan_of(tab) == "11.walk" and saved_plan_of(tab, 1) == "10.walk"
  tab.click("Undo")
  expect plan_of(tab) == "10.walk" and tab.is_disabled("Undo")
}

test "with no query, the first crossing that has no star opens, or else the very first" {
  (won, number, heading): (List<Int>, Int, Text) = each(
    ([1, 2, 4], 3, "Crossing 3 Double Take"),
    ([1, 2, 3, 4, 5, 6, 7, 8, 9], 1, "Crossing 1 After You"),
  )
  entries = won.map(crossing => `"` + puzzles.all[crossing - 1].title + `":{"stars":1}`)
  tab = open_on(`{"attempts":{` + entries.join(",") + "}}", address: "/")
  expect tab.texts(css("h2")) == [heading] and tab.address() == "/?crossing={number}"
  expect notices(tab).is_empty()
}

test "a broken link opens the first crossing, and says that its plan couldn't be read" {
  tab = open_tab("/?crossing={each("0", "10", "two", "1")}&plan=1.walk-2.walk")
  expect tab.texts(css("h2")) == ["Crossing 1 After You"] and heading_of(tab, "Ada") == "45"
  expect tab.is_visible("The plan in that link couldn't be read.")
}

test "a plan for a crossing that doesn't exist isn't shown on another" {
  tab = open_tab("/?crossing=10&plan=318.hurry")
  expect tab.texts(css("h2")) == ["Crossing 1 After You"] and heading_of(tab, "Ada") == "45"
  expect tab.is_visible("The plan in that link couldn't be read.")
}

test "a link's plan is shown just when the link names a crossing with that many walkers" {
  (query, crossing, walkers) = each(
    ("crossing=1&", 1, 1),
    ("crossing=4&", 4, 2),
    ("crossing=9&", 9, 3),
    ("crossing=0&", 1, 0),
    ("crossing=10&", 1, 0),
    ("crossing=two&", 1, 0),
    ("crossing=&", 1, 0),
    ("", 1, 0),
  )
  aims = each(1..=3)
  tab = open_tab("/?{query}plan={List.filled(aims, "200.amble").join("-")}")
  fits = aims == walkers
  expect tab.address() == "/?crossing={crossing}" and (heading_of(tab, "Ada") == "200") == fits
  expect tab.is_visible("This is the plan from your link. Release it to see how it goes.") == fits
  expect tab.is_visible("The plan in that link couldn't be read.") == not fits
}
