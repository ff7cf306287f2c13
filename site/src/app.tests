import test_tabs { css, open_tab }

with test_tabs

test "the first crossing is drawn with its shop, its planter and its people" {
  tab = open_tab("/")
  expect tab.texts(css("h2")) == ["Crossing 1 After You"]
  expect tab.texts(css(".shop.open")) == ["Bookshop"] and tab.count(css(".planter")) == 1
  expect tab.texts(css(".people .figure")) == ["1", "2", "3", "4"]
    and tab.texts(css(".people .party")) == ["1"]
  expect tab.attribute(css(".people .party"), "transform") == "translate(-6500 6500)"
}

test "every crossing can be opened" {
  index = each(0..puzzles.all.size)
  puzzle = puzzles.all[index]
  tab = open_tab("/")
  tab.click("Crossing {index + 1}")
  expect tab.count(css(".people .figure")) == puzzle.party.size + puzzle.crowd.size
  expect tab.count(css(".shop.open")) == puzzle.party.size
}
