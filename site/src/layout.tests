// Where the street and Release are, in windows of different shapes.
import test_tabs { BrowserTab, css, wait }
import ./page_helpers { awards, open_crossing, open_sized, picked, plan_of, run_to_end, swipe }

with test_tabs

fn is_in_view(tab: BrowserTab, target: Str, width: Int, height: Int) -> Bool {
  box = tab.bounding_box(target)
  box.x >= 0.0
    and box.y >= 0.0
    and box.x + box.width <= F64(width)
    and box.y + box.height <= F64(height)
}

test "the page fits a phone, while planning and at the end" {
  tab = open_crossing(9)
  tab.resize(360, 740)
  expect not tab.overflows_horizontally(css("html"))
  run_to_end(tab)
  expect not tab.overflows_horizontally(css("html"))
}

test "a crossing opens with the street and Release in view, on a phone that's held sideways" {
  (width, height, has_touch) =
    each((667, 375, true), (844, 390, true), (932, 430, true), (800, 600, false))
  tab = open_sized("/?crossing=4", width, height, has_touch: has_touch)
  expect is_in_view(tab, css("#board"), width, height) and is_in_view(tab, "Release", width, height)
  expect not tab.overflows_horizontally(css("html"))
}

test "swipes on the cards of a sideways phone bring Undo into view, and change nothing" {
  (width, height) = each((667, 375), (844, 390), (932, 430))
  tab = open_sized("/?crossing=4", width, height)
  for (card, to_y) in [(css(".tint-0 > .name"), 150.0), (css(".tint-0 > p.forecast"), 5.0)] {
    expect is_in_view(tab, card, width, height)
    swipe(tab, card, to_y)
  }

  expect is_in_view(tab, "Undo", width, height)
  expect picked(tab) == ["1 Ada"] and plan_of(tab) == "133.walk-47.walk"
  expect tab.stored(:local, "progress") is none
}

test "the street is no higher than the smallest sideways phone" {
  expect open_sized("/?crossing=4", 568, 320).bounding_box(css("#board")).height <= 320.0
}

test "a sideways phone shows the whole street from the start of a replay to its end" {
  tab = open_sized("/?crossing=1&plan=70.walk", 667, 375)
  tab.set_frame_rate(10)
  tab.tap("Dismiss")
  tab.tap("Release")
  for _ in 0..15 {
    expect is_in_view(tab, css("#board"), 667, 375)
    wait(1s)
  }

  expect is_in_view(tab, css("#board"), 667, 375) and awards(tab).size == 3
}

// These run from the least to a large screen's, and lie on both sides of each change of layout.
const widths: List<Int> = [320, 390, 559, 560, 666, 667, 740, 863, 864, 1024, 1920]
const heights: List<Int> = [320, 375, 479, 480, 666, 862, 1200]

fn is_wide(width: Int, height: Int) -> Bool { width > height and width >= 667 and height >= 375 }

test "the street fits every window, and opens in view with Release in every wide one" {
  set_time_limit(120s)

  // The first has the longest advice, and the last has the most cards.
  tab = open_sized("/?crossing={each(1, 9)}", 320, 320, has_touch: each(true, false))
  for width in widths {
    for height in heights {
      tab.resize(width, height)
      box = tab.bounding_box(css("#board"))
      expect box.width <= F64(width) and box.height <= F64(height)
      expect not tab.overflows_horizontally(css("html, header, .party li"))
      if is_wide(width, height) {
        expect is_in_view(tab, css("#board"), width, height)
          and is_in_view(tab, "Release", width, height)
      }
    }
  }
}

test "in a wide window, however far it was scrolled, releasing leaves the street in view" {
  set_time_limit(120s)
  (width, height) = each((667, 375), (800, 600), (932, 430), (1280, 500))
  tab = open_sized("/?crossing=9", width, height)
  for pixels in [120.0, 2000.0] {
    tab.scroll_by(css(".actions"), 0, pixels)
    tab.press("r")
    expect tab.is_visible("Pause") and is_in_view(tab, css("#board"), width, height)
    tab.click("Skip to the end")
    expect is_in_view(tab, css("#board"), width, height)
    tab.press("r")
  }
}

test "in a wide window, however a crossing is opened, the street and Release are in view" {
  set_time_limit(120s)
  (width, height) = each((667, 375), (1280, 500))
  tab = open_sized("/?crossing=7&plan=334.hurry-21.walk-320.walk", width, height)
  tab.click("Dismiss")
  run_to_end(tab)
  tab.scroll_by(css(".actions"), 0, tab.bounding_box(css(".actions")).y)
  match each("next", "number", "reload") {
    "next" => tab.click("Next crossing")
    "number" => tab.click("Crossing 9")
    else => {
      tab.click("Adjust the plan")
      tab.scroll_by(css(".actions"), 0, 2000)
      tab.reload()
    }
  }

  expect is_in_view(tab, css("#board"), width, height) and is_in_view(tab, "Release", width, height)
}

test "the replay's list scrolls by itself in a large window, and with the page in a small one" {
  (width, height, is_large) = each((864, 480, true), (863, 480, false), (864, 479, false))
  tab = open_sized("/?crossing=9", width, height)
  run_to_end(tab)
  (list, last) = (tab.bounding_box(css(".log ol")), tab.bounding_box(css(".log li:last-child")))
  expect (last.y > list.y + list.height) == is_large
}
