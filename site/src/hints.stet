// A hint narrows one walker's aim down to a pace and a fan of headings, from the puzzle's solution.
import ./game
import ./geometry { Heading }
import ./walker { Pace }

const fan_degrees = 20

pub data Hint { pace: Pace, from: Heading, to: Heading }

// Each is a puzzle's index, and a walker's number in it.
var asked = Set<(Size, Size)>()

pub fn ask(who: Size) {
  game.select(who)
  @asked.add((game.puzzle_index, who))
}

pub fn of(who: Size) -> Hint? {
  if not @asked.has((game.puzzle_index, who)) { return none }

  aim = game.puzzle.solution()[who]
  from = aim.heading - aim.heading % fan_degrees
  Hint { pace: aim.pace, from, to: geometry.turned(from, fan_degrees) }
}

pub fn give_away(who: Size) { game.set_aim(who, game.puzzle.solution()[who]) }
