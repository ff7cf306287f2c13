// Which puzzle is open, and the player's plan for it.
import ./cast { Person }
import ./puzzle { Plan }
import ./puzzles

pub var puzzle_index: Size = 0
pub var plan: Plan = puzzles.all[0].opening_plan()

pub live puzzle = puzzles.all[@puzzle_index]
pub live run = @puzzle.run(@plan)

pub fn person(who: Size) -> Person { cast.person(who, @puzzle.party.size) }

pub fn open(index: Size) {
  @puzzle_index = index
  @plan = puzzles.all[index].opening_plan()
}
