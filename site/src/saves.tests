import test_tabs { BrowserTab, css, open_tab, wait }
import ./page_helpers {
  aim, awards, follow_solution, heading_of, open_crossing, open_on, plan_of, run_to_end,
  saved_plan_of, stars_shown,
}
import ./puzzles

with test_tabs

test "each crossing keeps its plan, through a change of crossing and a reload" {
  tab = open_crossing(4)
  aim(tab, "Bo", "102")
  tab.click("Crossing 1")
  aim(tab, "Ada", "70")
  tab.click("Crossing 4")
  tab.reload()
  expect heading_of(tab, "Ada") == "133" and heading_of(tab, "Bo") == "102"
  tab.click("Crossing 1")
  expect heading_of(tab, "Ada") == "70"
}

test "stars are won as the last walker goes in, and a worse try doesn't take them away" {
  tab = open_crossing(1)
  aim(tab, "Ada", "70")
  tab.click("Release")
  tab.type("Moment of the replay", "147")
  expect stars_shown(tab) == 0
  tab.type("Moment of the replay", "148")
  expect stars_shown(tab) == 3
  expect tab.attribute(css("nav [aria-current]"), "data-tip") == "After You: 3 of 3 stars"

  tab.click("Adjust the plan")
  aim(tab, "Ada", "10")
  run_to_end(tab)
  expect stars_shown(tab) == 3

  later = open_tab("/")
  expect stars_shown(later) == 3 and later.texts(css("h2")) == ["Crossing 2 Mind Your Pace"]
}

test "two tabs that play different crossings keep each other's work" {
  (first, second) = (open_crossing(1), open_crossing(2))
  aim(first, "Ada", "70")
  aim(second, "Ada", "300")
  run_to_end(first)
  second.reload()
  expect heading_of(second, "Ada") == "300" and stars_shown(second) == 3
  second.click("Crossing 1")
  expect heading_of(second, "Ada") == "70"
}

test "two tabs that play the same crossing keep each other's work" {
  (first, second) = (open_crossing(4), open_crossing(4))
  aim(first, "Ada", "119")
  aim(second, "Bo", "102")
  first.reload()
  expect heading_of(first, "Ada") == "119" and heading_of(first, "Bo") == "102"
}

test "Undo in a tab that was left behind takes back only the latest change, and Redo restores it" {
  (first, second) = (open_crossing(1), open_crossing(1))
  aim(first, "Ada", "10")
  aim(second, "Ada", "70")
  second.close()
  first.click("Undo")
  expect heading_of(first, "Ada") == "10"
  first.click("Redo")
  first.reload()
  expect heading_of(first, "Ada") == "70"
}

test "a replay keeps its plan and its stars, and another tab's plan is shown once it's left" {
  (first, second) = (open_crossing(1), open_crossing(1))
  aim(first, "Ada", "70")
  first.click("Release")
  aim(second, "Ada", "10")
  first.click("Skip to the end")
  expect stars_shown(first) == 3
  first.click("Adjust the plan")
  expect heading_of(first, "Ada") == "10"
  first.click("Undo")
  expect heading_of(first, "Ada") == "70" and heading_of(second, "Ada") == "70"
}

test "another tab's stars and other crossings leave a link's plan on show" {
  (linked, other) = (open_tab("/?crossing=1&plan=200.amble"), open_crossing(2))
  follow_solution(other, 2)
  run_to_end(other)
  expect stars_shown(linked) == 3 and heading_of(linked, "Ada") == "200"
}

test "a plan that can't be saved stays on show, and the player is told" {
  tab = open_crossing(1)
  aim(tab, "Ada", "10")
  tab.set_storage_full(true)
  aim(tab, "Ada", "115")
  run_to_end(tab)
  tab.click("Adjust the plan")
  expect heading_of(tab, "Ada") == "115"
  expect tab.is_visible("Your changes couldn't be saved on this device.")
}

test "stars are saved only by a release, and not by a winning plan that's made or linked to" {
  tab = open_tab("/?crossing=1&plan=70.walk")
  for key in ["right", "left", "p"] { tab.press(key) }
  wait(20s)
  tab.reload()
  expect heading_of(tab, "Ada") == "70" and stars_shown(tab) == 0
}

test "a replay that's left before its end gives no stars, to its own crossing or to the next" {
  tab = open_crossing(2)
  follow_solution(tab, 2)
  tab.click("Crossing 1")
  aim(tab, "Ada", "70")
  tab.click("Release")
  wait(2s)
  tab.click(each("Adjust the plan", "Crossing 2"))
  wait(20s)
  expect stars_shown(tab) == 0
}

test "a worse win doesn't lower the stars, even from a tab that was opened before the better one" {
  (first, second) = (open_crossing(1), open_crossing(1))
  aim(second, "Ada", "115")
  run_to_end(second)
  expect stars_shown(first) == 1
  aim(first, "Ada", "70")
  run_to_end(first)
  second.click("Adjust the plan")
  second.click("Undo")
  expect heading_of(second, "Ada") == "115"
  run_to_end(second)
  expect awards(second).size == 1
  second.reload()
  expect stars_shown(second) == 3
}

test "what an earlier version saved is still read, for every crossing" {
  titles = [
    "After You", "Mind Your Pace", "Double Take", "Short Green", "Table for One",
    "Just the Two of Us", "Three's a Crowd", "Lunch Hour", "Rush Hour",
  ]
  attempts = titles.map(title => `"` + title + `":{"plan":"200.amble","stars":2}`)
  tab = open_on(`{"attempts":{` + attempts.join(",") + "}}")
  expect stars_shown(tab) == 18 and heading_of(tab, "Ada") == "200"
}

test "with several walkers, the stars wait for the last of them, and go to their own crossing" {
  crossing = puzzles.all[3]
  run = crossing.run(crossing.solution())
  (first, last) = (min(run.halt_of(0), run.halt_of(1)), max(run.halt_of(0), run.halt_of(1)))
  expect first < last

  tab = open_crossing(4)
  follow_solution(tab, 4)
  tab.click("Release")
  tab.type("Moment of the replay", "{last - 1}")
  expect stars_shown(tab) == 0
  tab.type("Moment of the replay", "{last}")
  expect stars_shown(tab) == 3 and stars_shown(tab, crossing: 4) == 3
  expect tab.name_of(css("nav [aria-current]")) == "Crossing 4"
}

// The rest of these play the fourth crossing.
type Move = turn_ada | turn_bo | undo | redo | release_or_adjust | follow_link | reload
type Moves = List<Move> where it.size <= 10

const opening_plan = "133.walk-47.walk"
const linked_plan = "200.walk-300.walk"
const link = "/?crossing=4&plan={linked_plan}"

fn make(tab: BrowserTab, move: Move) {
  match move {
    :turn_ada => for key in ["1", "shift+right"] { tab.press(key) }
    :turn_bo => for key in ["2", "shift+right"] { tab.press(key) }
    :undo => tab.press("ctrl+z")
    :redo => tab.press("ctrl+shift+z")
    :release_or_adjust => tab.press("r")
    :follow_link => tab.visit(link)
    :reload => tab.reload()
  }
}

test "what's saved is always the player's own plan, and the one on show if that's theirs" (
  moves: Moves,
) {
  set_time_limit(120s)
  tab = open_tab(link)
  var own: List<Text> = [opening_plan]
  for move in moves {
    make(tab, move)
    kept = saved_plan_of(tab, 4) else opening_plan
    if not tab.is_visible("Adjust the plan") {
      shown = plan_of(tab)
      if move is :turn_ada | :turn_bo { own.push(shown) }
      if own.has(shown) { expect kept == shown }
    }

    expect own.has(kept)
  }
}

type TabMoves = List<(Bool, Move)> where it.size <= 8

test "each tab plans from what's saved or from a link, and only a change of plan saves one" (
  moves: TabMoves,
) {
  set_time_limit(120s)
  tabs = [open_tab("/?crossing=4"), open_tab("/?crossing=4")]
  for (is_second, move) in moves {
    mover = tabs[if is_second { 1 } else { 0 }]
    before = saved_plan_of(mover, 4)
    make(mover, move)
    after = saved_plan_of(mover, 4)
    if move is :release_or_adjust | :follow_link | :reload { expect after == before }
    for tab in tabs {
      if tab.is_visible("Adjust the plan") { continue }

      shown = plan_of(tab)
      expect shown == (after else opening_plan) or shown == linked_plan
    }
  }
}
