// A plan's result: how many of the party get home, and its stars.
import ./puzzle { Plan, Puzzle, Star }

pub data Score { home_count: Size, stars: Size }

pub fn of(puzzle: Puzzle, plan: Plan) -> Score {
  require plan.size == puzzle.party.size

  verdict = puzzle.judge(puzzle.run(plan))
  Score { home_count: verdict.home_count, stars: verdict.stars.size }
}

pub fn Score.beats(self, other: Score) -> Bool {
  @home_count > other.home_count or (@home_count == other.home_count and @stars > other.stars)
}

pub fn Score.is_perfect(self) -> Bool { @stars == Star.all.size }
