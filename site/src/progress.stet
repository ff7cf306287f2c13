// What's remembered of each puzzle: the latest plan, the most stars won, and the best plan.
import json { Json }
import ./plan_text
import ./puzzle { Plan, Puzzle }
import ./round { Round }
import ./win { Win }

type StarCount = Int where 0 <= it <= 3

// The stars may be from before best plans were kept, so they can be more than the best plan's.
// A new field needs a default, or salvage.stet will take every older entry for a damaged one.
pub data Attempt { plan: Text = "", stars: StarCount = 0, best: Text? = none }
pub Attempt is Json

// The key is the puzzle's title, so that puzzles can be added or put in another order.
pub type Progress { attempts: Map<Text, Attempt> = Map() }
  // Stars never fall, and there's only one way to gain them.
  claim every method {
    every title: Text { stars_at(self, title) >= stars_at(old self, title) }
  }
  claim every method except [keep_win] {
    every title: Text { stars_at(self, title) == stars_at(old self, title) }
  }
  // Only a win changes a best plan, and it changes no latest plan.
  claim every method except [keep_win] {
    every title: Text {
      attempt_at(self, title).best == attempt_at(old self, title).best
    }
  }
  claim every method except [keep_plan] {
    every title: Text {
      attempt_at(self, title).plan == attempt_at(old self, title).plan
    }
  }

pub Progress is Json

spec fn stars_at(progress: Progress, title: Str) -> Int {
  progress.attempts.get(title)?.stars else 0
}

pub spec fn attempt_at(progress: Progress, title: Str) -> Attempt {
  progress.attempts.get(title) else Attempt {}
}

pub fn Progress.new(take attempts: Map<Text, Attempt> = Map()) -> Progress { Progress { attempts } }

pub fn Progress.is_empty(self) -> Bool { @attempts.is_empty() }

pub fn Progress.stars_of(self, puzzle: Puzzle) -> Int {
  claim result == stars_at(self, puzzle.title)

  @attempts.get(puzzle.title)?.stars else 0
}

pub fn Progress.plan_for(self, puzzle: Puzzle) -> Plan {
  // Whatever was saved, there's an aim for each walker.
  claim result.size == puzzle.party.size

  attempt = @attempts.get(puzzle.title) else return puzzle.opening_plan()
  plan_text.parse(attempt.plan, puzzle.party.size) else puzzle.opening_plan()
}

// This may not win, if the saved text was tampered with.
pub fn Progress.saved_best_for(self, puzzle: Puzzle) -> Plan? {
  claim if result is some(plan) { plan.size == puzzle.party.size }

  plan_text.parse(try @attempts.get(puzzle.title)?.best, puzzle.party.size)
}

fn Progress.best_for(self, puzzle: Puzzle) -> Win? { win.of(puzzle, try @saved_best_for(puzzle)) }

pub fn Progress.keep_plan(edit self, puzzle: Puzzle, plan: Plan) {
  claim every title: Text {
    title == puzzle.title or attempt_at(self, title) == attempt_at(old self, title)
  }

  @attempts.get_or_insert(puzzle.title, Attempt {}).plan = plan_text.write(plan)
}

pub fn Progress.keep_win(edit self, round: Round) {
  // The round's own puzzle has the better of its old stars and the round's. No other's change.
  claim every title: Text {
    earned = if title == round.puzzle.title { round.stars } else { 0 }
    stars_at(self, title) == max(stars_at(old self, title), earned)
  }

  claim every title: Text {
    title == round.puzzle.title or attempt_at(self, title) == attempt_at(old self, title)
  }

  // The round's plan becomes the best just if it has more stars, or as many and fewer sidesteps.
  // A plan for nobody has no text to save, but every puzzle has a walker.
  spec was = (old self).best_for(round.puzzle)
  spec sidesteps = round.puzzle.judge(round.puzzle.run(round.plan)).sidesteps
  spec is_better = round.plan.size > 0 and round.stars > 0 and match was {
    some(best) => (round.stars, -sidesteps) > (best.stars, -best.sidesteps)
    none => true
  }

  claim if is_better {
    @best_for(round.puzzle) is some(best) and best.plan == round.plan
  } else {
    @best_for(round.puzzle) == was
  }

  // Whatever is played, a best plan is never lost, and never gives way to one with fewer stars.
  claim if was is some(before) and @best_for(round.puzzle) returns _ {
    @best_for(round.puzzle) is some(after) and after.stars >= before.stars
  }

  if not round.is_released { return }

  won = win.of(round.puzzle, round.plan) else return
  is_best = @best_for(round.puzzle).map(best => won.beats(best)) else true
  edit attempt = @attempts.get_or_insert(round.puzzle.title, Attempt {})
  attempt.stars = max(attempt.stars, round.stars)
  if is_best { attempt.best = plan_text.write(round.plan) }
}
