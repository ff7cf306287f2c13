import test_tabs { css }
import ./page_helpers { aim, clock_of, open_crossing }

with test_tabs

test "the log says who gave way to whom, and a line of it goes to that moment" {
  tab = open_crossing(1)
  aim(tab, "Ada", "70")
  tab.click("Release")
  expect tab.texts(css(".log li"))
    == ["5.5 s 1 Ada stepped left for 2 Mr. Okafor", "5.5 s 2 Mr. Okafor stepped left for 1 Ada"]
  expect tab.count(css(".bend")) == 0 and tab.count(css(".to-come")) == 2

  tab.click("5.5 s 1 Ada stepped left for 2 Mr. Okafor")
  expect clock_of(tab) == "5.5 s" and tab.is_visible("Play")
  expect tab.texts(css(".bubble")) == ["After you!", "No, after you!"]
  expect tab.count(css(".log .current")) == 2 and tab.count(css(".to-come")) == 0

  // She has taken 55 strides, each 140 mm east and 51 mm north.
  bend = css(".turn.tint-0 .bend")
  expect tab.attribute(bend, "cx") == "1200" and tab.attribute(bend, "cy") == "3695"
}

test "a walker who met nobody gets a sentence in place of the list" {
  tab = open_crossing(1)
  aim(tab, "Ada", "270")
  tab.click("Release")
  expect tab.is_visible("Nobody met your party, so nothing bent their way.")
  expect tab.count(css(".log li")) == 0
}

test "a one-sided sidestep is listed once, and those between strangers only on request" {
  tab = open_crossing(9)
  tab.click("Release")
  lines = tab.texts(css(".log li"))
  expect lines.size == 13
  expect lines.filter(line => line.starts_with("12.4 s"))
    == ["12.4 s 15 Ms. Costa stepped left for 2 Bo"]
  tab.click("Include 9 sidesteps between strangers")
  expect tab.count(css(".log li")) == 22
}
