// Who's picked, and so whom the next drag aims, under a finger as with a mouse.
import test_tabs { BrowserTab, css }
import ./page_helpers { open_sized, picked, plan_of, swipe }

with test_tabs

const street = "#board"

fn sentence_of(who: Int) -> Text { css(".tint-{who} > p.outlook") }

// The places are in millimeters from the middle of the street.
fn drag_finger(tab: BrowserTab, from: (F64, F64), to: (F64, F64)) {
  tab.finger_down(css(street), from.0, from.1)
  tab.finger_move(css(street), to.0, to.1)
  tab.finger_up()
}

test "a swipe that starts on a card picks nobody, and a tap there does" {
  tab = open_sized("/?crossing=7", 390, 664)
  tab.scroll_by(css(".actions"), 0, 2000)
  tab.tap("Hurry, Cy")
  swipe(tab, sentence_of(0), 650.0)
  expect picked(tab) == ["3 Cy"]
  drag_finger(tab, (0.0, 0.0), (0.0, -3000.0))
  expect plan_of(tab) == "306.walk-43.walk-332.hurry"
  tab.tap(sentence_of(0))
  expect picked(tab) == ["1 Ada"]
}
