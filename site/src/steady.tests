// A button that's pressed again and again stays under the pointer.
import test_tabs { BrowserTab, css, open_tab, wait }
import ./page_helpers { aim, ask_hint, has_no_hint, hint_words, open_sized, plan_of, run_to_end }

with test_tabs

fn press(tab: BrowserTab, button: Str, has_touch: Bool) {
  if has_touch { tab.tap(button) } else { tab.click(button) }
}

fn press_twice_in_place(tab: BrowserTab, button: Str, has_touch: Bool) {
  // This scrolls to the button, so that the press doesn't have to.
  tab.hover(button)
  place = tab.bounding_box(button)
  for _ in 0..2 {
    press(tab, button, has_touch)
    expect tab.bounding_box(button) == place
  }
}

fn open_crossing_7(plan: Str, has_touch: Bool) -> BrowserTab {
  (width, height) = if has_touch { (390, 844) } else { (1280, 800) }
  tab = open_sized("/?crossing=7&plan={plan}", width, height, has_touch: has_touch)
  tab.click("Dismiss")
  tab
}

test "the controls below a hint stay put as it comes and goes" {
  tab = open_tab("/?crossing=6&plan=321.walk-64.hurry")
  tab.click("Hint for Ada")
  place = tab.bounding_box("Turn Bo right")
  wait(1s)
  expect hint_words(tab) == ["Amble, between 340° and 0°.", "Can get 1 of 2 home"]
  expect tab.bounding_box("Turn Bo right") == place
  tab.click("Turn Bo right")
  expect has_no_hint(tab) and tab.bounding_box("Turn Bo right") == place
}

test "a turn button stays put when a group's hint goes" {
  set_time_limit(120s)
  has_touch = each(false, true)
  tab = open_crossing_7("291.hurry-12.walk-323.walk", has_touch)
  ask_hint(tab, "Ada")
  expect tab.is_visible("Ada and Bo must change together.")
  press_twice_in_place(tab, "Turn Cy left", has_touch)
  expect has_no_hint(tab) and plan_of(tab) == "291.hurry-12.walk-321.walk"
}

test "Undo stays put when a group's hint goes, so Redo isn't lost" {
  set_time_limit(300s)
  has_touch = each(false, true)
  tab = open_crossing_7("334.hurry-21.walk-320.walk", has_touch)
  run_to_end(tab)
  tab.click("Adjust the plan")
  for (name, heading) in [("Ada", "291"), ("Bo", "12"), ("Cy", "323")] { aim(tab, name, heading) }
  ask_hint(tab, "Ada")
  expect tab.is_visible("Ada and Bo must change together.")
  press_twice_in_place(tab, "Undo", has_touch)
  expect plan_of(tab) == "291.hurry-21.walk-320.walk"
  press_twice_in_place(tab, "Redo", has_touch)
  expect plan_of(tab) == "291.hurry-12.walk-323.walk"
}

// The page's height counts too, since a page that's scrolled to its end moves when it gets shorter.
fn places_on_page(tab: BrowserTab) -> List<(F64, F64, F64, F64)> {
  top = tab.bounding_box(css(".page")).y
  tab.bounding_boxes(css(".page, .heading button, .segmented button, .history button"))
    .map(box => (box.x, box.y - top, box.width, box.height))
}

// `shown` is a sentence on the cards, which the presses take away.
fn expect_nothing_moves(tab: BrowserTab, shown: Str, presses: [Text]) {
  wait(1s)
  expect tab.is_visible(shown)
  places = places_on_page(tab)
  for button in presses {
    tab.click(button)
    expect places_on_page(tab) == places
    expect not tab.overflows_horizontally(css("html, p.forecast"))
  }

  expect not tab.is_visible(shown)
}

// The buttons in `first` bring the sentence `shown` onto the cards, and `presses` take it away.
data Trial {
  crossing: Int = 6,
  plan: Text,
  first: List<Text> = [],
  shown: Text,
  presses: List<Text>,
}

// Crossing 6 is the quickest to search, and crossing 9 has the longest forecast.
const trials: List<Trial> = [
  Trial {
    crossing: 9,
    plan: "54.walk-276.amble-37.walk",
    shown: "Will step right for Dr. Haddad (14) at 2.0 s.",
    presses: ["Walk, Bo", "Undo", "Turn Ada left", "Undo", "Redo", "Hurry, Bo"],
  },
  Trial {
    plan: "321.walk-64.hurry",
    first: ["Hint for Ada"],
    shown: "Can get 1 of 2 home",
    presses: ["Amble, Ada", "Undo", "Redo", "Turn Bo left"],
  },
  Trial {
    plan: "321.walk-64.hurry",
    first: ["Hint for Bo"],
    shown: "Bo can't do better alone. Try Ada.",
    presses: ["Amble, Bo"],
  },
  Trial {
    plan: "354.hurry-33.hurry",
    first: ["Turn Bo right", "Hint for Ada"],
    shown: "This plan needs no hint.",
    presses: ["Undo"],
  },
  Trial {
    plan: "89.amble-269.amble",
    first: ["Turn Ada right", "Turn Bo right", "Lock Ada", "Lock Bo", "Hint for Ada"],
    shown: "Unlock Ada and Bo first",
    presses: ["Undo", "Undo", "Redo"],
  },
]

test "whatever a turn, a pace, Undo or Redo does to the words on the cards, none of them moves" {
  set_time_limit(120s)
  trial = trials[each(0..trials.size)]

  // The first is what the narrowest window has left beside a scroll bar.
  (width, height, has_touch) = each((305, 568, false), (390, 844, true))
  tab = open_sized(
    "/?crossing={trial.crossing}&plan={trial.plan}",
    width,
    height,
    has_touch: has_touch,
  )
  tab.click("Dismiss")
  for button in trial.first { tab.click(button) }
  expect_nothing_moves(tab, trial.shown, trial.presses)
}

test "nor do they when a group's hint goes after a replay, and after the phone has been turned" {
  set_time_limit(120s)
  tab = open_crossing_7("291.hurry-12.walk-323.walk", true)
  ask_hint(tab, "Bo")
  for button in ["Lock Ada", "Lock Bo", "Release", "Adjust the plan"] { tab.click(button) }
  tab.resize(667, 375)
  expect_nothing_moves(tab, "Ada and Bo must change together.", ["Amble, Cy", "Undo"])
}
