// Which puzzle is open, and the player's plan for it.
import ./cast { Person }
import ./forecast
import ./geometry { Heading, Point }
import ./hint { Hint }
import ./history { Version }
import ./lock_notice
import ./puzzle { Plan }
import ./puzzles
import ./round { Round }
import ./route
import ./run { Run }
import ./saves
import ./walker { Aim, Pace }

// A press this near to a walker, or to the tip of their arrow, takes hold of them.
const grip_radius = 1100

pub var puzzle_index: Size = 0
pub var round = Round(puzzles.all[0], puzzles.all[0].opening_plan())
pub var picked: Size = 0

// Where each of the party went the last time that they were released.
pub var last_trails: List<List<Point>> = []

// While a pointer is aiming, this has its id and the plan as it was before.
data Drag { pointer: Int, before: Version }
var drag: Drag? = none

pub live puzzle = @round.puzzle
pub live plan = @round.plan
pub live is_released = @round.is_released
pub live can_lock = @round.can_lock()
pub live run = @puzzle.run(@plan)
pub live events = @run.events()
pub live verdict = @puzzle.judge(@run)
pub live forecasts = List.filled_by(@plan.size, who => forecast.of(@run, who))

// How the crowd would cross if the player's walkers weren't there.
pub live crowd_alone = Run(@puzzle.street, @puzzle.crowd, @puzzle.green_ticks)

tested claim @puzzle.title == puzzles.all[@puzzle_index].title

// A drag never has a locked walker's aim to put back.
tested claim if @drag is some(drag) {
  every who in 0..@plan.size { not is_locked(who) or @plan[who] == drag.before.shown[who] }
}

pub fn person(who: Size) -> Person { cast.person(who, @puzzle.party.size) }

pub fn is_locked(who: Size) -> Bool { @round.is_locked[who] }

pub fn open(index: Size) {
  end_drag()
  @picked = 0
  @last_trails = []
  @puzzle_index = index
  history.start_over(saves.plan_for(puzzles.all[index]))
  @round = Round(puzzles.all[index], history.own_plan)
}

pub fn show_plan(plan: Plan) { @round.set_plan(plan) }

pub fn set_aim(who: Size, aim: Aim) {
  pick(who)
  before = history.version
  put_aim(who, aim)
  history.record_aims_and_save(before)
}

fn put_aim(who: Size, aim: Aim) {
  @round.set_aim(who, aim)
  lock_notice.show_if_locked(who)
}

pub fn undo_change() {
  end_drag()
  history.undo_and_save()
}

pub fn redo_change() {
  end_drag()
  history.redo_and_save()
}

pub fn open_question(who: Size) { @round.ask(who) }

pub fn show_hint(hint: Hint) { @round.answer(hint) }

pub fn show_hinted_aims() { @round.follow_hint() }

pub fn release() {
  end_drag()
  @round.release()
  @last_trails = List.filled_by(@plan.size, who => route.corners(@run, who, @run.last_tick()))
}

pub fn return_to_plan() { @round.return_to_plan() }

pub fn set_picked(who: Size) { @picked = who }

pub fn pick(who: Size) {
  end_drag()
  @picked = who
}

// Picking the walker ends any drag first, so an interrupted one can't move them once they're
// locked.
pub fn toggle_lock(who: Size) {
  pick(who)
  @round.toggle_lock(who)
}

pub fn set_heading(who: Size, heading: Heading) { set_aim(who, Aim { ..@plan[who], heading }) }

pub fn turn(who: Size, degrees: Int) {
  set_heading(who, geometry.turned(@plan[who].heading, degrees))
}

pub fn set_pace(who: Size, pace: Pace) { set_aim(who, Aim { ..@plan[who], pace }) }

// Goes to a faster or slower pace. If there is none, a locked walker still gets the notice.
pub fn shift_pace(who: Size, steps: Int) {
  match Pace.all.get(Int(@plan[who].pace) + steps) {
    some(pace) => set_pace(who, pace)
    none => lock_notice.show_if_locked(who)
  }
}

// A walker's arrow reaches as far as they go in two seconds.
pub fn arrow_tip(who: Size) -> Point {
  aim = @plan[who]
  @puzzle.party[who].position.plus(
    geometry.along(aim.heading, aim.pace.stride * 2 * walker.ticks_per_second)
  )
}

fn reach(who: Size, point: Point) -> Int {
  min(point.minus(@puzzle.party[who].position).length(), point.minus(arrow_tip(who)).length())
}

// A press on a walker picks them, and a press anywhere else aims the one who's picked.
pub fn start_drag(pointer: Int, point: Point) {
  if @is_released or @drag is not none { return }

  @drag = Drag { pointer, before: history.version }
  nearest = List.filled_by(@plan.size, who => who).min_by(who => reach(who, point))
  if nearest is some(who) and reach(who, point) < grip_radius {
    @picked = who
  } else {
    move_drag(point)
  }
}

pub live is_drag_under_way = @drag is not none

pub fn is_dragging(pointer: Int) -> Bool { @drag?.pointer == some(pointer) }

pub fn move_drag(point: Point) {
  origin = @puzzle.party[@picked].position
  if point.is_nearer_than(grip_radius, origin) { return }

  put_aim(@picked, Aim { ..@plan[@picked], heading: point.minus(origin).heading() })
}

pub fn end_drag() {
  if @drag.take() is some(drag) { history.record_aims_and_save(drag.before) }
}

pub fn cancel_drag() {
  if @drag.take() is some(drag) { @round.set_plan(drag.before.shown) }
}
