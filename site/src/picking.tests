// Who's picked, and so whom the next drag aims, under a finger as with a mouse.
import test_tabs { BrowserTab, css, open_tab }
import ./page_helpers { heading_field, open_sized, picked, plan_of, saved_plan_of, swipe }

with test_tabs

fn sentence_of(who: Int) -> Text { css(".tint-{who} > p.forecast") }

// The places are in millimeters from the middle of the street.
fn drag_finger(tab: BrowserTab, from: (F64, F64), to: (F64, F64)) {
  tab.finger_down(css("#board"), from.0, from.1)
  tab.finger_move(css("#board"), to.0, to.1)
  tab.finger_up()
}

test "a swipe that starts on a card picks nobody, and a tap there does" {
  tab = open_sized("/?crossing=7", 390, 664)
  tab.scroll_by(css(".actions"), 0, 2000)
  tab.tap("Hurry, Cy")
  swipe(tab, sentence_of(0), 650.0)
  expect picked(tab) == ["3 Cy"]
  drag_finger(tab, (0.0, 0.0), (0.0, -3000.0))
  expect plan_of(tab) == "306.walk-43.walk-332.hurry"
  tab.tap(sentence_of(0))
  expect picked(tab) == ["1 Ada"]
}

// One of each kind of thing that's on a card.
const parts_of_card: List<Text> = [
  ".name", ".heading button:first-child", "input", ".heading span", ".segmented button:last-child",
  "p.forecast", ".ask", ".lock",
]

const bos_card = ".party > .tint-1"

fn on_bos_card(part: Str) -> Text { css("{bos_card} {part}") }

// Cy is picked, and there's a change to undo.
fn open_with_cy_picked(is_bo_locked: Bool, has_touch: Bool = true) -> BrowserTab {
  tab = open_sized("/?crossing=7", 390, 664, has_touch: has_touch)
  if is_bo_locked { tab.click("Lock Bo") }
  tab.click("Hurry, Cy")
  tab
}

// Scrolls `around` into view, and then scrolls some more from `target`, which is in it.
fn expect_scrolls_change_nothing(tab: BrowserTab, around: Str, target: Str) {
  for is_by_finger in [true, false] {
    tab.hover(around)
    (before, box) = (tab.bounding_box(css(".page")).y, tab.bounding_box(target))

    // It goes whichever way both the page and the finger have room to.
    pixels = if before < 0.0 and box.y < 540.0 { 80.0 } else { -80.0 }
    if is_by_finger {
      swipe(tab, target, box.y + box.height / 2.0 + pixels)
    } else {
      tab.scroll_by(around, 0, -pixels)
    }

    expect tab.bounding_box(css(".page")).y != before
    expect picked(tab) == ["3 Cy"] and plan_of(tab) == "306.walk-43.walk-323.hurry"
  }
}

test "wherever a scroll starts beside the street, it changes neither who's picked nor the plan" {
  set_time_limit(120s)
  tab = open_with_cy_picked(each(false, true))
  saved = tab.stored(:local, "progress")
  for part in parts_of_card {
    expect_scrolls_change_nothing(tab, css(bos_card), on_bos_card(part))
  }

  others: List<Text> = ["Release", "Undo", css(".brief"), css(".history span")]
  for other in others { expect_scrolls_change_nothing(tab, other, other) }

  expect tab.stored(:local, "progress") == saved
}

test "a tap or a click anywhere on a card picks its walker, even on a control that's disabled" {
  set_time_limit(120s)
  has_touch = each(true, false)
  tab = open_with_cy_picked(each(false, true), has_touch: has_touch)
  for target in parts_of_card.map(part => on_bos_card(part)) {
    tab.click("Turn Cy left")
    expect picked(tab) == ["3 Cy"]

    // A disabled control isn't something that a test can aim at, so this aims at the card.
    (card, box) = (tab.bounding_box(css(bos_card)), tab.bounding_box(target))
    (x, y) = (box.x - card.x + box.width / 2.0, box.y - card.y + box.height / 2.0)
    if has_touch {
      tab.finger_down(css(bos_card), x, y)
      tab.finger_up()
    } else {
      tab.point_at(css(bos_card), x, y)
      tab.pointer_down()
      tab.pointer_up()
    }

    expect picked(tab) == ["2 Bo"]
  }
}

// On crossing 4.
const bo = (-6500.0, 6000.0)

test "a heading that's being typed is kept, and a tap on another walker picks them" {
  tab = open_sized("/?crossing=4", 390, 844)
  tab.type(heading_field("Ada"), "119")
  match each("street", "mouse", "field", "card") {
    "street" => {
      tab.finger_down(css("#board"), bo.0, bo.1)
      tab.finger_up()
    }
    "mouse" => {
      tab.point_at(css("#board"), bo.0, bo.1)
      tab.pointer_down()
      tab.pointer_up()
    }
    "field" => tab.tap(heading_field("Bo"))
    else => tab.tap(sentence_of(1))
  }

  expect picked(tab) == ["2 Bo"] and saved_plan_of(tab, 4) == "119.walk-47.walk"
  drag_finger(tab, (0.0, bo.1), (4000.0, bo.1))
  expect plan_of(tab) == "119.walk-90.walk"
  tab.tap("Undo")
  expect plan_of(tab) == "119.walk-47.walk"
  tab.tap("Undo")
  expect plan_of(tab) == "133.walk-47.walk"
}

// Each is a press on the street, and the place where it's let go.
table Stroke      | from: (F64, F64)   | to: (F64, F64) {
  tap_ada         | (-6500.0, -6000.0) | (-6500.0, -6000.0)
  tap_bo          | (-6500.0, 6000.0)  | (-6500.0, 6000.0)
  tap_road        | (0.0, 0.0)         | (0.0, 0.0)
  drag_from_ada   | (-6500.0, -6000.0) | (0.0, -6000.0)
  drag_from_bo    | (-6500.0, 6000.0)  | (0.0, 6000.0)
  drag_along_road | (0.0, 0.0)         | (4000.0, 0.0)
}

// Who's picked and what's saved once the focus has left, and then each plan that Undo goes back to.
fn outcome_of(tab: BrowserTab) -> List<Text> {
  tab.focus("Release")
  var seen = picked(tab) + [tab.stored(:local, "progress") else "", plan_of(tab)]
  while tab.is_enabled("Undo") {
    tab.click("Undo")
    seen.push(plan_of(tab))
  }

  seen
}

test "whatever a finger does on the street, a typed heading counts as if it had been entered first" {
  set_time_limit(120s)
  (name, stroke) = (each("Ada", "Bo"), Stroke.all[each(0..Stroke.all.size)])
  var outcomes = List<List<Text>>()
  for is_entered in [true, false] {
    tab = open_tab("/?crossing=4", browser: "phone {is_entered}")
    tab.type(heading_field(name), "119")
    if is_entered { tab.press("enter") }
    drag_finger(tab, stroke.from, stroke.to)
    outcomes.push(outcome_of(tab))
  }

  expect outcomes[1] == outcomes[0]
}
