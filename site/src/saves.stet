// The player's progress, as the browser keeps it. Each change is made to the newest saved value,
// which may be another tab's.
import storage
import ./progress { Progress }
import ./puzzle { Plan, Puzzle }
import ./round { Round }
import ./win { Win }

live saved = storage.slot("progress", Progress())

pub fn stars_of(puzzle: Puzzle) -> Int { @saved.value.stars_of(puzzle) }

pub fn plan_for(puzzle: Puzzle) -> Plan { @saved.value.plan_for(puzzle) }

pub fn best_for(puzzle: Puzzle) -> Win? { @saved.value.best_for(puzzle) }

pub fn keep_plan(puzzle: Puzzle, plan: Plan) { @saved.change(it => it.keep_plan(puzzle, plan)) }

pub fn keep_win(round: Round) {
  if round.stars > 0 { @saved.change(it => it.keep_win(round)) }
}
