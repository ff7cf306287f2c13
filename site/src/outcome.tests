import test_tabs { css, open_tab, role, wait }
import ./page_helpers { aim, awards, follow_solution, open_crossing, run_to_end, stars_shown }

with test_tabs

test "a win is announced when the light changes, and leads on to the next crossing" {
  tab = open_crossing(1)
  aim(tab, "Ada", "70")
  tab.click("Release")
  wait(5s)
  expect tab.count(css(".outcome")) == 0 and not tab.is_visible("Next crossing")
  wait(10s)
  expect tab.texts(role(:status)).has("Impeccable manners!")

  // She turns at (1200, 3695), and her 93rd stride of (63, -135) after that reaches the mat.
  expect tab.texts(css(".fates li")) == ["1 Ada reached the bookshop at 14.8 s."]
  expect awards(tab) == ["Everyone home", "Nobody stranded", "1 sidestep, par 1"]
  expect tab.count(css(".stranded")) == 0

  tab.type("Moment of the replay", "10")
  tab.click("Next crossing")
  expect tab.texts(css("h2")) == ["Crossing 2 Mind Your Pace"] and tab.is_visible("Release")
}

test "whoever is left in the road is listed, whether they're yours or a stranger" {
  tab = open_crossing(1)
  run_to_end(tab)

  // Dr. Sato ends 45 mm inside the curb, and one degree is enough to leave him short of it.
  expect tab.texts(css(".stranded li")) == ["1 Ada"]
  tab.click("Adjust the plan")
  tab.click("Turn Ada left")
  run_to_end(tab)
  expect tab.texts(css(".outcome h3")) == ["Nobody got home"]
  expect tab.texts(css(".fates li")) == ["1 Ada came to the edge of the square."]
  expect tab.texts(css(".stranded li")) == ["1 Ada", "4 Dr. Sato"]
  expect tab.texts(css(".bubble")) == ["Stranded!", "Stranded!"]
  expect tab.count(css(".stars")) == 0 and not tab.is_visible("Next crossing")
}

test "a win that strands strangers and goes over par earns one star" {
  tab = open_crossing(1)
  aim(tab, "Ada", "115")
  run_to_end(tab)
  expect tab.texts(css(".outcome h3")) == ["Home, with room for polish"]
  expect tab.texts(css(".stranded li")) == ["3 Mrs. Lind", "4 Dr. Sato"]
  expect tab.texts(css(".stars li"))
    == ["Everyone home", "Not earned: Nobody stranded", "Not earned: 2 sidesteps, par 1"]
  expect stars_shown(tab) == 1 and tab.is_visible("Next crossing")
}

test "when two want the same door, the second is told who has it" {
  tab = open_tab("/?crossing=4&plan=119.hurry-14.hurry")
  run_to_end(tab)
  expect tab.texts(css(".outcome h3")) == ["1 of 2 got home"]
  expect tab.texts(css(".fates li"))
    == ["1 Ada reached the florist at 8.3 s.", "2 Bo found Ada already in the florist."]
  expect tab.texts(css(".shop.taken")) == ["Florist"] and stars_shown(tab) == 0
}

test "the outcome tells a planter from a light that changed too soon" {
  tab = open_crossing(6)
  tab.click("Amble, Ada")
  run_to_end(tab)
  expect tab.texts(css(".fates li"))
    == ["1 Ada was still walking when the light changed.", "2 Bo was stopped by a planter."]
}

test "an outcome doesn't outlast its plan" {
  tab = open_crossing(1)
  run_to_end(tab)
  tab.click("Adjust the plan")
  tab.click("Release")
  expect tab.count(css(".outcome")) == 0
}

fn shop_in(fate: Str) -> Text { (fate.cut_text("reached").1 else "").cut_text(" at ").0 }

test "the whole game can be won on the page, with each walker in a different shop" {
  set_time_limit(120s)
  tab = open_crossing(1)
  for number in 1..=9 {
    follow_solution(tab, number)
    run_to_end(tab)
    doors = tab.count(css(".shop.open"))
    expect awards(tab).size == 3 and tab.count(css(".shop.taken")) == doors
    expect Set.of(tab.texts(css(".fates li")).map(shop_in)).size == doors
    if number < 9 {
      expect tab.count(css(".finale")) == 0
      tab.click("Next crossing")
    }
  }

  expect not tab.is_visible("Next crossing")
  expect tab.is_visible("That's every crossing, with 27 of 27 stars. Thank you for giving way.")
}
