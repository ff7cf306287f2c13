// Locking a walker, as the page offers it.
import test_tabs { BrowserTab, css, open_tab, wait }
import ./page_helpers {
  aim, awards, heading_field, locked, notices, open_crossing, picked, plan_of, point_to, run_to_end,
}

with test_tabs

// Of a walker's heading field, two turn buttons and three pace buttons.
fn disabled_count(tab: BrowserTab, name: Str) -> Int {
  controls: List<Text> = [
    heading_field(name),
    "Turn {name} left",
    "Turn {name} right",
    "Amble, {name}",
    "Walk, {name}",
    "Hurry, {name}",
  ]
  controls.count(control => tab.is_disabled(control))
}

test "a locked walker keeps their aim, whatever is pressed or dragged" {
  tab = open_crossing(4)
  tab.click("Lock Ada")
  for key in ["left", "shift+right", "up"] { tab.press(key) }
  point_to(tab, 8000, -6000)
  tab.pointer_down()
  point_to(tab, -3000, 3000)
  tab.pointer_up()
  expect plan_of(tab) == "133.walk-47.walk" and locked(tab) == ["Ada"]
  expect notices(tab) == ["Ada is locked."]
  expect disabled_count(tab, "Ada") == 6 and disabled_count(tab, "Bo") == 0
  expect tab.stored(:local, "progress") is none and tab.is_disabled("Undo")

  for key in ["l", "right"] { tab.press(key) }
  expect plan_of(tab) == "134.walk-47.walk"
    and locked(tab) == []
    and disabled_count(tab, "Ada") == 0
}

test "a lock isn't in a link, and lasts through a win" {
  tab = open_crossing(4)
  aim(tab, "Ada", "119")
  tab.click("Hurry, Ada")
  tab.click("Lock Ada")
  aim(tab, "Bo", "102")
  tab.click("Copy a link to this plan")
  expect (tab.copied() else "").ends_with("/?crossing=4&plan=119.hurry-102.walk")
  expect locked(open_tab("/?crossing=4&plan=119.hurry-102.walk")) == []

  run_to_end(tab)
  tab.press("l")
  expect awards(tab).size == 3 and tab.count(css(".padlock")) == 0
  tab.click("Adjust the plan")
  expect locked(tab) == ["Ada"]
}

test "Undo and Redo unlock just the walkers whom they change" {
  tab = open_crossing(4)
  aim(tab, "Ada", "119")
  tab.click("Lock Ada")
  tab.click("Turn Bo right")
  tab.click("Undo")
  expect plan_of(tab) == "119.walk-47.walk" and locked(tab) == ["Ada"]
  tab.click("Undo")
  expect plan_of(tab) == "133.walk-47.walk" and locked(tab) == []
  tab.click("Redo")
  expect plan_of(tab) == "119.walk-47.walk" and locked(tab) == []

  for name in ["Ada", "Bo"] { tab.click("Lock {name}") }
  tab.click("Redo")
  expect plan_of(tab) == "119.walk-48.walk" and locked(tab) == ["Ada"]
}

test "My best plan unlocks just the walkers whom it changes" {
  tab = open_tab("/?crossing=7&plan=334.hurry-21.walk-320.walk")
  run_to_end(tab)
  for button in ["Adjust the plan", "Turn Bo right", "Lock Ada", "Lock Bo"] { tab.click(button) }
  expect plan_of(tab) == "334.hurry-22.walk-320.walk" and locked(tab) == ["Ada", "Bo"]
  tab.click("My best plan")
  expect plan_of(tab) == "334.hurry-21.walk-320.walk" and locked(tab) == ["Ada"]
}

test "another tab has its own locks, and its changes unlock just the walkers whom they change" {
  (first, second) = (open_crossing(4), open_crossing(4))
  first.click("Lock Ada")
  expect locked(second) == []
  second.click("Turn Bo right")
  expect plan_of(first) == "133.walk-48.walk" and locked(first) == ["Ada"]
  second.click("Turn Ada right")
  expect plan_of(first) == "134.walk-48.walk" and locked(first) == []
}

test "another tab's change during a replay unlocks its walker once it's shown" {
  (first, second) = (open_crossing(4), open_crossing(4))
  for button in ["Lock Ada", "Lock Bo", "Release"] { first.click(button) }
  second.click("Amble, Bo")
  first.click("Adjust the plan")
  expect plan_of(first) == "133.walk-47.amble" and locked(first) == ["Ada"]
}

test "locking ends a drag, and keeps its aim as one saved step" {
  tab = open_crossing(4)
  point_to(tab, 8000, -6000)
  tab.pointer_down()
  tab.press("l")
  point_to(tab, 0, 5000)
  tab.pointer_up()
  expect plan_of(tab) == "90.walk-47.walk" and locked(tab) == ["Ada"]
  expect plan_of(open_crossing(4)) == "90.walk-47.walk"
  tab.click("Undo")
  expect plan_of(tab) == "133.walk-47.walk" and tab.is_disabled("Undo")
}

test "a touch that's interrupted after a lock doesn't put the aim back" {
  tab = open_crossing(4)
  tab.finger_down(css("#board"), 8000, -6000)
  name = each("Ada", "Bo")
  tab.press_in("Lock {name}", "enter")
  tab.cancel_touch()
  expect plan_of(tab) == "90.walk-47.walk" and locked(tab) == [name]
}

test "opening a crossing or reloading clears the locks" {
  tab = open_crossing(4)
  tab.click("Lock Bo")
  expect locked(tab) == ["Bo"]
  match each("another", "the same", "reload") {
    "another" => {
      tab.click("Crossing 5")
      expect locked(tab) == []
      tab.click("Crossing 4")
    }
    "the same" => tab.click("Crossing 4")
    else => tab.reload()
  }

  expect locked(tab) == []
}

test "a lone walker has no lock" {
  tab = open_crossing(1)
  for key in ["l", "right"] { tab.press(key) }
  expect tab.count(css(".lock, .padlock")) == 0 and plan_of(tab) == "46.walk"
}

test "locking a link's plan doesn't save it" {
  tab = open_tab("/?crossing=4&plan=200.walk-300.amble")
  for key in ["l", "left", "l"] { tab.press(key) }
  expect plan_of(tab) == "200.walk-300.amble" and tab.stored(:local, "progress") is none
}

test "a locked walker can be picked by their card, their number or their place on the street" {
  tab = open_crossing(4)
  tab.click("Lock Bo")
  expect picked(tab) == ["2 Bo"]
  tab.press("1")
  match each("card", "number", "street") {
    "card" => tab.click("2 Bo")
    "number" => tab.press("2")
    else => {
      tab.finger_down(css("#board"), -6500, 6000)
      tab.finger_up()
    }
  }

  expect picked(tab) == ["2 Bo"] and locked(tab) == ["Bo"] and notices(tab) == []
}

test "each way of aiming a locked walker gives a brief notice" {
  tab = open_tab("/?crossing=4&plan=133.walk-47.hurry")
  tab.click("Dismiss")
  tab.click("Lock Bo")
  match each("left", "shift+right", "down", "up", "touch") {
    "touch" => tab.finger_down(css("#board"), 0, 0)
    key => tab.press(key)
  }

  expect notices(tab) == ["Bo is locked."] and plan_of(tab) == "133.walk-47.hurry"
  wait(6s)
  expect notices(tab) == []
}

test "there's one notice at a time, about the last who was refused" {
  tab = open_crossing(4)
  for key in ["l", "left", "2", "l", "left"] { tab.press(key) }
  expect notices(tab) == ["Bo is locked."]

  // A toast stays while the pointer is on it.
  match each("wait", "hover", "dismiss") {
    "wait" => wait(6s)
    "hover" => {
      tab.hover(css(".toast"))
      wait(6s)
    }
    else => tab.click("Dismiss")
  }

  tab.press("left")
  expect notices(tab) == ["Bo is locked."]
}

test "a notice goes with its lock, or at a release, and doesn't come back" {
  tab = open_crossing(7)
  tab.click("Lock Cy")
  tab.press("left")
  expect notices(tab) == ["Cy is locked."]
  for button in each(
    ["Lock Cy", "Lock Cy"],
    ["Release", "Adjust the plan"],
    ["Crossing 1", "Crossing 7"],
  ) {
    tab.click(button)
    expect notices(tab) == []
  }
}

test "the padlock on the street is a meter behind its walker" {
  tab = open_tab("/?crossing=4&plan=133.walk-90.walk")
  tab.click("Lock Bo")
  expect tab.attribute(css("#board .padlock"), "transform") == "translate(-7500 6000)"
}

test "a held L locks once" {
  tab = open_crossing(4)
  tab.key_down("l")
  tab.key_repeat("l")
  tab.key_up("l")
  expect locked(tab) == ["Ada"]
}

test "the keys still work after L has disabled the button that had the focus" {
  tab = open_crossing(4)

  // A touch moves the test to Chromium, whose handling of the focus is what's in question.
  tab.finger_down(css("#board"), -6500, -6000)
  tab.finger_up()
  tab.press_in("Hurry, Ada", "enter")
  for key in ["l", "2", "l"] { tab.press(key) }
  expect locked(tab) == ["Ada", "Bo"]
  for key in ["tab", "space"] { tab.press(key) }
  expect locked(tab) == ["Bo"] and tab.is_focused("Lock Ada")
}

test "a heading that's being typed is set before the lock" {
  tab = open_crossing(4)
  tab.type(heading_field("Ada"), "119")
  each(tab.click("Lock Ada"), tab.tap("Lock Ada"))
  expect plan_of(tab) == "119.walk-47.walk" and locked(tab) == ["Ada"]
}

test "the locks fit a phone, and move nothing" {
  tab = open_crossing(9)

  // The window is tall, so that a tap doesn't scroll it.
  tab.resize(320, 1200)
  places = tab.bounding_boxes(css(".party li, .person, .lock, .heading"))
  for name in ["Ada", "Bo", "Cy"] { tab.tap("Lock {name}") }
  expect locked(tab) == ["Ada", "Bo", "Cy"]
  expect tab.bounding_boxes(css(".party li, .person, .lock, .heading")) == places
  expect not tab.overflows_horizontally(css("html, .party li, .switches, .name"))
}

test "the help tells of locks, and lists L just when it works" {
  (number, is_released) = each((4, false), (4, true), (1, false))
  tab = open_crossing(number)
  if is_released { tab.click("Release") }
  tab.click("How to play")
  tab.click("Keys that work just now")
  expect tab.is_visible("Lock a walker to leave their aim alone.")
  expect tab.is_visible("Lock or unlock") == (number == 4 and not is_released)
}

table Move | keys: Str {
  pick_ada | "1"
  pick_bo  | "2"
  toggle   | "l"
  turn     | "right"
  slow     | "down"
  undo     | "ctrl+z"
  redo     | "ctrl+shift+z"
  replay   | "r l r"
}

type Moves = List<(Bool, Move)> where it.size <= 8

data Seen { aims: List<Text>, locked: List<Text>, history: (Bool, Bool) }

fn look_at(tab: BrowserTab) -> Seen {
  Seen {
    aims: plan_of(tab).split('-').list().map(aim => Text(aim)),
    locked: locked(tab),
    history: (tab.is_disabled("Undo"), tab.is_disabled("Redo")),
  }
}

test "in any order and in two tabs, only a whole plan moves someone who was locked" (moves: Moves) {
  set_time_limit(120s)
  tabs = [open_tab("/?crossing=6"), open_tab("/?crossing=6")]
  for key in ["right", "l"] { tabs[0].press(key) }
  var seen = tabs.map(tab => look_at(tab))
  for (is_second, move) in moves {
    mover = if is_second { 1 } else { 0 }
    saved = tabs[mover].stored(:local, "progress")
    for key in move.keys.split(' ') { tabs[mover].press(key) }
    for at, tab in tabs {
      (before, now) = (copy seen[at], look_at(tab))
      unmoved = before.locked.filter(name => {
        who = if name == "Ada" { 0 } else { 1 }
        now.aims[who] == before.aims[who]
      })

      if at != mover or move is :undo | :redo {
        expect now.locked == unmoved
      } else if move is :toggle {
        expect now.locked != before.locked and now == Seen { ..before, locked: now.locked }
        expect tab.stored(:local, "progress") == saved
      } else {
        expect now.locked == before.locked and unmoved == before.locked
      }

      seen[at] = now
    }
  }
}
