// A plan that gets everyone home, and how well it does so.
import ./puzzle { Plan, Puzzle }

pub type Win { pub readonly plan: Plan, pub readonly stars: Size, pub readonly sidesteps: Size }

// This is none if the plan loses.
pub fn of(puzzle: Puzzle, plan: Plan) -> Win? {
  require plan.size == puzzle.party.size
  spec verdict = puzzle.judge(puzzle.run(plan))
  claim (result is not none) == verdict.stars.has(:everyone_home)
  claim if result is some(won) {
    won.plan == plan and won.stars == verdict.stars.size and won.sidesteps == verdict.sidesteps
  }

  judged = puzzle.judge(puzzle.run(plan))
  if judged.stars.is_empty() { return none }

  Win { plan, stars: judged.stars.size, sidesteps: judged.sidesteps }
}

pub fn Win.beats(self, other: Win) -> Bool {
  @stars > other.stars or (@stars == other.stars and @sidesteps < other.sidesteps)
}
