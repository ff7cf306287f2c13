import test_tabs { css, open_tab }
import ./page_helpers { open_crossing }

with test_tabs

test "the first crossing is drawn with its shop, its planters and its people" {
  tab = open_tab("/")
  expect tab.texts(css("h2")) == ["Crossing 1 After You"]
  expect tab.texts(css(".shop.open")) == ["Bookshop"] and tab.count(css(".planter")) == 3
  expect tab.texts(css(".people .figure")) == ["1", "2", "3", "4"]
    and tab.texts(css(".people .party")) == ["1"]
  expect tab.attribute(css(".people .party"), "transform") == "translate(-6500 6500)"
}

test "every crossing can be opened" {
  index = each(0..puzzles.all.size)
  puzzle = puzzles.all[index]
  tab = open_tab("/")
  tab.click("Crossing {index + 1}")
  expect tab.count(css(".people .figure")) == puzzle.party.size + puzzle.crowd.size
  expect tab.count(css(".shop.open")) == puzzle.party.size
}

test "nothing that's pressed or typed at random breaks the page" {
  // Some of the presses ask for hints, which take seconds each in a test's build.
  set_time_limit(300s)
  open_crossing(each(1, 7)).run_random_steps(60)
}
