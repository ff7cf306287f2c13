import ./puzzles
import ./walker { Aim }

type Crossing = Int where 0 <= it < 9

// Only one walker leaves the solution, so that the others often get home.
test "a plan's score is what releasing it gives" (crossing: Crossing, who: u8, aim: Aim) {
  puzzle = puzzles.all[crossing]
  var plan = puzzle.solution()
  plan[Int(who) % plan.size] = aim
  verdict = puzzle.judge(puzzle.run(plan))
  expect of(puzzle, plan) == Score { home_count: verdict.home_count, stars: verdict.stars.size }
}

test "someone who gets in on the light's last tick is home, and a tick later is too late" {
  (green_ticks, home_count) = each((148, 1), (147, 0))
  puzzle = Puzzle { ..puzzles.all[0], green_ticks }
  expect of(puzzle, puzzle.solution()).home_count == home_count
}
