// Where the street and Release are, in windows of different shapes.
import test_tabs { BrowserTab, css, wait }
import ./page_helpers { open_sized, picked, plan_of, swipe }

with test_tabs

const street = "#board"

fn is_in_view(tab: BrowserTab, target: Str, width: Int, height: Int) -> Bool {
  box = tab.bounding_box(target)
  box.x >= 0.0
    and box.y >= 0.0
    and box.x + box.width <= F64(width)
    and box.y + box.height <= F64(height)
}

test "a crossing opens with the street and Release in view, on a phone that's held sideways" {
  (width, height, has_touch) =
    each((667, 375, true), (844, 390, true), (932, 430, true), (800, 600, false))
  tab = open_sized("/?crossing=4", width, height, has_touch: has_touch)
  expect is_in_view(tab, css(street), width, height) and is_in_view(tab, "Release", width, height)
  expect not tab.overflows_horizontally(css("html"))
}

test "swipes on the cards of a sideways phone bring Undo into view, and change nothing" {
  (width, height) = each((667, 375), (844, 390), (932, 430))
  tab = open_sized("/?crossing=4", width, height)
  for card in [css(".tint-0 > .name"), css(".tint-0 > p.outlook")] {
    expect is_in_view(tab, card, width, height)
    swipe(tab, card, -200.0)
  }

  expect is_in_view(tab, "Undo", width, height)
  expect picked(tab) == ["1 Ada"] and plan_of(tab) == "133.walk-47.walk"
  expect tab.stored(:local, "progress") is none
}

test "the street is no higher than the smallest sideways phone" {
  expect open_sized("/?crossing=4", 568, 320).bounding_box(css(street)).height <= 320.0
}

test "a sideways phone shows the whole street from the start of a replay to its end" {
  tab = open_sized("/?crossing=1&plan=70.walk", 667, 375)
  tab.set_frame_rate(10)
  tab.tap("Dismiss")
  tab.tap("Release")
  for _ in 0..15 {
    expect is_in_view(tab, css(street), 667, 375)
    wait(1s)
  }

  expect is_in_view(tab, css(street), 667, 375) and tab.count(css(".stars .earned")) == 3
}
