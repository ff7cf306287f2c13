// The best plan that's kept for each crossing, as the page offers it.
import test_tabs { BrowserTab, css, open_tab }
import ./page_helpers { aim, heading_of, open_crossing, run_to_end }

with test_tabs

// This is what's written beside My best plan, or none if that isn't offered.
fn offer(tab: BrowserTab) -> Text? {
  if not tab.is_visible("My best plan") { return none }

  tab.texts(css(".best span")).join("")
}

fn play_at(tab: BrowserTab, heading: Int) {
  aim(tab, "Ada", "{heading}")
  run_to_end(tab)
  tab.click("Adjust the plan")
}

fn pace_shown(tab: BrowserTab) -> Text { tab.texts(css(".segmented [aria-pressed=true]")).join("") }

test "a winning plan outlasts another try, and comes back as one step that's saved" {
  tab = open_crossing(1)
  expect offer(tab) is none
  play_at(tab, 10)
  expect offer(tab) is none

  play_at(tab, 70)
  aim(tab, "Ada", "10")
  tab.reload()
  expect heading_of(tab, "Ada") == "10" and offer(tab) == "3 stars, 1 sidestep"
  tab.click("My best plan")
  expect heading_of(tab, "Ada") == "70"
  tab.click("Undo")
  expect heading_of(tab, "Ada") == "10" and tab.is_disabled("Undo")
  tab.click("Redo")
  tab.reload()
  expect heading_of(tab, "Ada") == "70"
}

test "a win with a link's plan is kept as the best, and leaves the latest plan alone" {
  tab = open_tab("/?crossing=2&plan=318.hurry")
  run_to_end(tab)
  tab.reload()
  expect heading_of(tab, "Ada") == "315" and pace_shown(tab) == "Walk"
  expect tab.count(css("nav [aria-current] .won")) == 3
  tab.click("My best plan")
  expect heading_of(tab, "Ada") == "318" and pace_shown(tab) == "Hurry"
}
