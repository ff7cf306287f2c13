// A button that's pressed again and again stays under the pointer.
import test_tabs { BrowserTab, css }
import ./page_helpers { aim, ask_hint, open_sized, plan_of, run_to_end }

with test_tabs

fn press(tab: BrowserTab, button: Str, has_touch: Bool) {
  if has_touch { tab.tap(button) } else { tab.click(button) }
}

fn press_twice_in_place(tab: BrowserTab, button: Str, has_touch: Bool) {
  // This scrolls to the button, so that the press doesn't have to.
  tab.hover(button)
  place = tab.bounding_box(button)
  for _ in 0..2 {
    press(tab, button, has_touch)
    expect tab.bounding_box(button) == place
  }
}

fn open_crossing_7(plan: Str, has_touch: Bool) -> BrowserTab {
  (width, height) = if has_touch { (390, 844) } else { (1280, 800) }
  tab = open_sized("/?crossing=7&plan={plan}", width, height, has_touch: has_touch)
  tab.click("Dismiss")
  tab
}

test "a turn button stays put when a group's hint goes" {
  set_time_limit(120s)
  has_touch = each(false, true)
  tab = open_crossing_7("291.hurry-12.walk-323.walk", has_touch)
  ask_hint(tab, "Ada")
  expect tab.is_visible("Ada and Bo must change together.")
  press_twice_in_place(tab, "Turn Cy left", has_touch)
  expect tab.count(css(".hint")) == 0 and plan_of(tab) == "291.hurry-12.walk-321.walk"
}

test "Undo stays put when a group's hint goes, so Redo isn't lost" {
  set_time_limit(120s)
  has_touch = each(false, true)
  tab = open_crossing_7("334.hurry-21.walk-320.walk", has_touch)
  run_to_end(tab)
  tab.click("Adjust the plan")
  for (name, heading) in [("Ada", "291"), ("Bo", "12"), ("Cy", "323")] { aim(tab, name, heading) }
  ask_hint(tab, "Ada")
  expect tab.is_visible("Ada and Bo must change together.")
  press_twice_in_place(tab, "Undo", has_touch)
  expect plan_of(tab) == "291.hurry-21.walk-320.walk"
  press_twice_in_place(tab, "Redo", has_touch)
  expect plan_of(tab) == "291.hurry-12.walk-323.walk"
}
