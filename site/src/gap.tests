import test_tabs { BrowserTab, css, open_tab, wait }
import ./page_helpers { clock_of, run_to_end }

with test_tabs

const missed_books = "Missed the bookshop by 0.3 m at 15.7 s."

fn lose(crossing: Int, plan: Str) -> BrowserTab {
  tab = open_tab("/?crossing={crossing}&plan={plan}")
  run_to_end(tab)
  tab
}

test "pressing a near miss pauses the replay there, and draws the gap" {
  tab = lose(1, "73.walk")
  expect tab.texts(css(".fates li")) == ["1 Ada came to the edge of the square. {missed_books}"]
  expect tab.count(css(".gap")) == 0

  tab.click("Play")
  tab.click(missed_books)
  wait(1s)
  expect clock_of(tab) == "15.7 s" and tab.is_visible("Play")
  expect tab.texts(css(".gap")) == ["0.3 m"]

  // She's (1305, 671) from the door, which is 1,467 mm, and the mat's edge is 1,200 mm of the way.
  expect tab.attribute(css(".people .party"), "transform") == "translate(8505 -9329)"
  expect (tab.attribute(css(".gap .measure"), "d") else "").starts_with(
    "M 8505 -9329 L 8267 -9452 "
  )
}

test "the gap goes when the replay moves on, or the plan is released again" {
  tab = lose(1, "73.walk")
  tab.click(missed_books)
  expect tab.count(css(".gap")) == 1
  for key in each("p", "left", "r", "r r").words() { tab.press(key) }
  expect tab.count(css(".gap")) == 0
}

test "only a walker who came within three meters of an empty shop is told how near" {
  expect lose(1, "45.walk").count(css(".miss")) == 0
  expect lose(4, "119.hurry-46.hurry").count(css(".miss")) == 0

  tab = lose(8, "304.walk-135.hurry-287.walk")
  expect tab.texts(css(".miss")) == ["Missed the noodle bar by 2.8 m at 9.3 s."]
  expect tab.count(css(".fates li:first-child .miss")) == 1
}

test "on a phone, the keyboard can press a near miss, which brings the street back into sight" {
  tab = lose(8, "304.walk-135.hurry-287.walk")
  tab.resize(320, 480)
  tab.focus(css(".miss"))
  tab.scroll_by(css(".miss"), 0, 200)
  expect tab.bounding_box(css("#board")).y < -50.0
  tab.press(each("enter", "space"))
  wait(1s)
  expect clock_of(tab) == "9.3 s" and tab.texts(css(".gap")) == ["2.8 m"]
  expect tab.bounding_box(css("#board")).y > -1.0
  expect not tab.overflows_horizontally(css("html, .outcome"))
}
