// What the browser remembers of each puzzle: the latest plan, and the most stars won.
import json { Json }
import storage
import ./plan_text
import ./puzzle { Plan, Puzzle }

type StarCount = Int where 0 <= it <= 3

data Attempt { plan: Text = "", stars: StarCount = 0 }
Attempt is Json

// The key is the puzzle's title, so that puzzles can be added or put in another order.
data Progress { attempts: Map<Text, Attempt> = Map() }
Progress is Json

live saved = storage.slot("progress", Progress {})

pub fn stars_of(puzzle: Puzzle) -> Int { @saved.value.attempts.get(puzzle.title)?.stars else 0 }

pub fn plan_for(puzzle: Puzzle) -> Plan {
  attempt = @saved.value.attempts.get(puzzle.title) else return puzzle.opening_plan()
  plan_text.parse(attempt.plan, puzzle.party.size) else puzzle.opening_plan()
}

pub fn keep_plan(puzzle: Puzzle, plan: Plan) {
  (title, text) = (puzzle.title, plan_text.write(plan))
  @saved.change(it => it.attempts.get_or_insert(title, Attempt {}).plan = text)
}

pub fn keep_stars(puzzle: Puzzle, stars: Int) {
  if stars <= stars_of(puzzle) { return }

  title = puzzle.title
  @saved.change(it => {
    edit attempt = it.attempts.get_or_insert(title, Attempt {})
    attempt.stars = max(attempt.stars, stars)
  })
}
