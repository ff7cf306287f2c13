// The best plan that's kept for each crossing, as the page offers it.
import test_tabs { BrowserTab, css, open_tab }
import ./page_helpers {
  aim, follow_solution, heading_of, notices, open_crossing, open_on, plan_of, run_to_end,
  stars_shown,
}
import ./puzzles

with test_tabs

// This is what's written beside My best plan, or none if that isn't offered.
fn offer(tab: BrowserTab) -> Text? {
  if not tab.is_visible("My best plan") { return none }

  tab.texts(css(".best span")).join("")
}

fn play_at(tab: BrowserTab, heading: Int) {
  aim(tab, "Ada", "{heading}")
  run_to_end(tab)
  tab.click("Adjust the plan")
}

test "a winning plan outlasts another try, and comes back as one step that's saved" {
  tab = open_crossing(1)
  expect offer(tab) is none
  play_at(tab, 10)
  expect offer(tab) is none

  play_at(tab, 70)
  aim(tab, "Ada", "10")
  tab.reload()
  expect heading_of(tab, "Ada") == "10" and offer(tab) == "3 stars, 1 sidestep"
  tab.click("My best plan")
  expect heading_of(tab, "Ada") == "70"
  tab.click("Undo")
  expect heading_of(tab, "Ada") == "10" and tab.is_disabled("Undo")
  tab.click("Redo")
  tab.reload()
  expect heading_of(tab, "Ada") == "70"
}

test "a win with a link's plan is kept as the best, and leaves the latest plan alone" {
  tab = open_tab("/?crossing=2&plan=318.hurry")
  run_to_end(tab)
  tab.reload()
  expect plan_of(tab) == "315.walk"
  expect stars_shown(tab, crossing: 2) == 3
    and tab.name_of(css("nav [aria-current]")) == "Crossing 2"
  tab.click("My best plan")
  expect plan_of(tab) == "318.hurry"
}

// How some headings turn out on the first crossing, at a walk. The last two tie.
table Try | heading: Int | stars: Int | sidesteps: Int {
  lost    | 10           | 0          | 0
  clumsy  | 66           | 1          | 3
  neater  | 115          | 1          | 2
  perfect | 70           | 3          | 1
  as_good | 72           | 3          | 1
}

type Move = play(Try) | play_link(Try) | start(Try) | finish | undo | use_best | reload
type Moves = List<(Bool, Move)> where it.size <= 6

// The first of the wins that have the most stars, and of those, the fewest sidesteps.
fn best_of(finished: [Try]) -> Try? {
  finished.filter(done => done.stars > 0).sorted_by(done => (-done.stars, done.sidesteps)).first()
}

fn expect_best_is_kept(moves: [(Bool, Move)]) {
  tabs = [open_tab("/?crossing=1"), open_tab("/?crossing=1")]
  var paused: List<Try?> = [none, none], finished = List<Try>()
  for (is_second, move) in moves {
    mover = if is_second { 1 } else { 0 }
    tab = tabs[mover]
    if paused[mover].take() is some(started) {
      if move is :finish {
        tab.click("Skip to the end")
        finished.push(started)
      }

      tab.click("Adjust the plan")
    }

    match move {
      :play(tried) => {
        play_at(tab, tried.heading)
        finished.push(tried)
      }
      :play_link(tried) => {
        tab.visit("/?crossing=1&plan={tried.heading}.walk")
        run_to_end(tab)
        tab.click("Adjust the plan")
        finished.push(tried)
      }
      :start(tried) => {
        aim(tab, "Ada", "{tried.heading}")
        tab.click("Release")
        tab.click("Pause")
        paused[mover] = tried
      }
      :finish => {}
      :undo => tab.press("ctrl+z")
      :use_best => if best_of(finished) is some(best) { expect_to_get_back(tab, best) }
      :reload => tab.reload()
    }

    wanted = best_of(finished)
      .map(best => "{best.stars.with_noun("star")}, {best.sidesteps.with_noun("sidestep")}")
    for at, other in tabs {
      expect offer(other) == if paused[at] is none { wanted } else { none }
    }
  }

  if best_of(finished) is some(best) {
    tabs[0].reload()
    expect_to_get_back(tabs[0], best)
  }
}

fn expect_to_get_back(tab: BrowserTab, best: Try) {
  tab.click("My best plan")
  expect heading_of(tab, "Ada") == "{best.heading}"
}

test "whatever is done in two tabs, both offer the best plan that has won in either" (
  moves: Moves,
) {
  set_time_limit(120s)
  expect_best_is_kept(moves)
}

test "more stars or fewer sidesteps replace the best plan, and a tie doesn't" {
  wins: List<Try> = [:clumsy, :neater, :clumsy, :perfect, :as_good]
  count = each(1..=5)
  expect best_of(wins[..count])?.heading == [66, 115, 115, 70, 70][count - 1]
  expect_best_is_kept(wins[..count].map(tried => (false, Move.play(tried))))
}

test "a replay that was paused doesn't replace a better win from another tab" {
  expect_best_is_kept([(false, :start(:neater)), (true, :play(:perfect)), (false, :finish)])
}

test "a save from before best plans has none until the next win, and keeps its stars" {
  tab = open_on(`{"attempts":{"After You":{"plan":"10.walk","stars":3}}}`)
  expect heading_of(tab, "Ada") == "10" and offer(tab) is none and notices(tab).is_empty()
  play_at(tab, 115)
  aim(tab, "Ada", "10")
  expect stars_shown(tab) == 3 and offer(tab) == "1 star, 2 sidesteps"
  expect_to_get_back(tab, :neater)
}

test "My best plan saves a plan that's on show from a link, and Undo saves your own again" {
  tab = open_crossing(1)
  aim(tab, "Ada", "10")
  tab.visit("/?crossing=1&plan=70.walk")
  run_to_end(tab)
  tab.click("Adjust the plan")

  // The second press changes nothing, so it isn't a step.
  for _ in 0..2 { tab.click("My best plan") }

  expect heading_of(open_crossing(1), "Ada") == "70"
  tab.click("Undo")
  expect heading_of(tab, "Ada") == "70" and heading_of(open_crossing(1), "Ada") == "10"
}

test "a best plan is kept at the moment of its stars, for its own crossing and whole party" {
  (tab, other) = (open_crossing(4), open_crossing(4))
  follow_solution(tab, 4)
  crossing = puzzles.all[3]
  run = crossing.run(crossing.solution())
  last = max(run.halt_of(0), run.halt_of(1))
  tab.click("Release")
  tab.type("Moment of the replay", "{last - 1}")
  expect offer(other) is none
  tab.type("Moment of the replay", "{last}")
  expect offer(other) == "3 stars, {crossing.par} sidesteps"

  for name in ["Ada", "Bo"] { aim(other, name, "0") }

  other.click("My best plan")
  expect heading_of(other, "Ada") == "119" and heading_of(other, "Bo") == "102"
  other.click("Crossing 1")
  expect offer(other) is none
}

test "a win doesn't replace a better one that this tab hasn't heard of" {
  tab = open_crossing(1)
  aim(tab, "Ada", "115")
  tab.click("Release")
  better = `{"attempts":{"After You":{"plan":"115.walk","stars":3,"best":"70.walk"}}}`
  tab.store(:local, "progress", better, is_heard: false)
  tab.click("Skip to the end")
  tab.reload()
  expect_to_get_back(tab, :perfect)
}

test "a saved best plan that doesn't win isn't offered, and any win replaces it" {
  tab = open_on(`{"attempts":{"After You":{"stars":3,"best":"10.walk"}}}`)
  expect offer(tab) is none
  play_at(tab, 66)
  expect offer(tab) == "1 star, 3 sidesteps"
}
