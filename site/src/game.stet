// Which puzzle is open, the player's round of it, and who's picked.
//
// The functions here change only what's on show. None of them saves, records an Undo step or ends a
// drag, so app.stet has claims about who may use them. A control usually wants moves.stet instead.
import ./cast { Person }
import ./forecast
import ./geometry { Point }
import ./hint { Hint }
import ./puzzle { Plan }
import ./puzzles
import ./round { Round }
import ./route
import ./run { Run }
import ./walker { Aim }

pub var puzzle_index: Size = 0
pub var round = Round(puzzles.all[0], puzzles.all[0].opening_plan())
pub var picked: Size = 0

// Where each of the party went the last time that they were released.
pub var last_trails: List<List<Point>> = []

pub live puzzle = @round.puzzle
pub live plan = @round.plan
pub live is_released = @round.is_released
pub live can_lock = @round.can_lock()
pub live run = @puzzle.run(@plan)
pub live events = @run.events()
pub live verdict = @puzzle.judge(@run)
pub live forecasts = List.filled_by(@plan.size, who => forecast.of(@run, who))

// How the crowd would cross if the player's walkers weren't there.
pub live crowd_alone = Run(@puzzle.street, @puzzle.crowd, @puzzle.green_ticks)

tested claim @puzzle.title == puzzles.all[@puzzle_index].title

pub fn person(who: Size) -> Person { cast.person(who, @puzzle.party.size) }

pub fn is_locked(who: Size) -> Bool { @round.is_locked[who] }

pub fn start_round(index: Size, plan: Plan) {
  @picked = 0
  @last_trails = []
  @puzzle_index = index
  @round = Round(puzzles.all[index], plan)
}

pub fn set_picked(who: Size) { @picked = who }

pub fn show_aim(who: Size, aim: Aim) { @round.set_aim(who, aim) }

pub fn show_plan(plan: Plan) { @round.set_plan(plan) }

pub fn toggle_lock(who: Size) { @round.toggle_lock(who) }

pub fn open_question(who: Size) { @round.ask(who) }

pub fn show_hint(hint: Hint) { @round.answer(hint) }

pub fn show_hinted_aims() { @round.follow_hint() }

pub fn release() {
  @round.release()
  @last_trails = List.filled_by(@plan.size, who => route.corners(@run, who, @run.last_tick()))
}

pub fn return_to_plan() { @round.return_to_plan() }
