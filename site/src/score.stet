// A plan's result: how many of the party get home, and its stars.
import ./puzzle { Plan, Puzzle, Star }
import ./scene { Scene }

pub data Score { home_count: Size, stars: Size }

pub fn of(puzzle: Puzzle, plan: Plan) -> Score {
  require plan.size == puzzle.party.size

  // A hint scores thousands of plans. Most of them lose, and those needn't be judged.
  home_count = count_home(puzzle, plan)
  if home_count < plan.size { return Score { home_count, stars: 0 } }

  Score { home_count, stars: puzzle.judge(puzzle.run(plan)).stars.size }
}

// This plays only until the last of the party has stopped.
fn count_home(puzzle: Puzzle, plan: Plan) -> Size {
  require plan.size == puzzle.party.size

  var scene = Scene(puzzle.starts(plan))
  for _ in 0..puzzle.green_ticks {
    if not scene.walkers[..plan.size].any(walker => walker.is_walking()) { break }
    scene = scene.next(puzzle.street)
  }

  scene.walkers[..plan.size].count(walker => walker.is_inside())
}

pub fn Score.beats(self, other: Score) -> Bool {
  @home_count > other.home_count or (@home_count == other.home_count and @stars > other.stars)
}

pub fn Score.is_perfect(self) -> Bool { @stars == Star.all.size }
