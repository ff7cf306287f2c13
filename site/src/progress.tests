import test_tabs { BrowserTab, css, open_tab }
import ./page_helpers { aim, heading_of, open_crossing, run_to_end }

with test_tabs

fn stars_shown(tab: BrowserTab) -> Int { tab.count(css("nav .won")) }

test "each crossing keeps its plan, through a change of crossing and a reload" {
  tab = open_crossing(4)
  aim(tab, "Bo", "102")
  tab.click("Crossing 1")
  aim(tab, "Ada", "70")
  tab.click("Crossing 4")
  tab.reload()
  expect heading_of(tab, "Ada") == "133" and heading_of(tab, "Bo") == "102"
  tab.click("Crossing 1")
  expect heading_of(tab, "Ada") == "70"
}

test "stars are won as the last walker goes in, and a worse try doesn't take them away" {
  tab = open_crossing(1)
  aim(tab, "Ada", "70")
  tab.click("Release")
  tab.type("Moment of the replay", "147")
  expect stars_shown(tab) == 0
  tab.type("Moment of the replay", "148")
  expect stars_shown(tab) == 3
  expect tab.attribute(css("nav [aria-current]"), "data-tip") == "After You: 3 of 3 stars"

  tab.click("Adjust the plan")
  aim(tab, "Ada", "10")
  run_to_end(tab)
  expect stars_shown(tab) == 3

  later = open_tab("/")
  expect stars_shown(later) == 3 and later.texts(css("h2")) == ["Crossing 2 Mind Your Pace"]
}

test "two tabs that play different crossings keep each other's work" {
  (first, second) = (open_crossing(1), open_crossing(2))
  aim(first, "Ada", "70")
  aim(second, "Ada", "300")
  run_to_end(first)
  second.reload()
  expect heading_of(second, "Ada") == "300" and stars_shown(second) == 3
  second.click("Crossing 1")
  expect heading_of(second, "Ada") == "70"
}

test "saved text that makes no sense is treated as a fresh start" {
  tab = open_tab("/")
  tab.store(
    :local,
    "progress",
    each("nonsense", `{"attempts":{"After You":{"plan":"1.walk-2.walk"}}}`),
  )
  tab.reload()
  expect heading_of(tab, "Ada") == "45" and stars_shown(tab) == 0
}
