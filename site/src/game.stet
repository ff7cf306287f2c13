// Which puzzle is open, and the player's plan for it.
import extra/undo
import ./cast { Person }
import ./forecast
import ./geometry { Heading, Point }
import ./progress
import ./puzzle { Plan }
import ./puzzles
import ./route
import ./run { Run }
import ./walker { Aim, Pace }

// A press this near to a walker, or to the tip of their arrow, takes hold of them.
const grip_radius = 1100

pub var puzzle_index: Size = 0
pub var plan: Plan = puzzles.all[0].opening_plan()
var history = undo.History<Plan>.new()
pub var selected: Size = 0
pub var is_released = false

// Where each of the party went the last time that they were released.
pub var last_trails: List<List<Point>> = []

// While a pointer is aiming, this has its id and the plan as it was before.
data Drag { pointer: Int, before: Plan }
var drag: Drag? = none

pub live puzzle = puzzles.all[@puzzle_index]
pub live can_undo = @history.can_undo()
pub live can_redo = @history.can_redo()
pub live run = @puzzle.run(@plan)
pub live events = @run.events()
pub live verdict = @puzzle.judge(@run)
pub live forecasts = List.filled_by(@plan.size, who => forecast.of(@run, who))

// How the crowd would cross if the player's walkers weren't there.
pub live crowd_alone = Run(@puzzle.street, @puzzle.crowd, @puzzle.green_ticks)

pub fn person(who: Size) -> Person { cast.person(who, @puzzle.party.size) }

pub fn open(index: Size) {
  end_drag()
  @selected = 0
  @is_released = false
  @last_trails = []
  @history.clear()
  @puzzle_index = index
  @plan = progress.plan_for(@puzzle)
}

// Shows someone else's plan. The player's own stays saved until they change this one.
pub fn try_out(plan: Plan) { @history.change(edit @plan, it => it = plan) }

pub fn set_aim(who: Size, aim: Aim) {
  select(who)
  before = @plan
  @plan[who] = aim
  finish_change(before)
}

fn finish_change(before: Plan) {
  if @plan == before { return }

  @history.record(before)
  progress.keep_plan(@puzzle, @plan)
}

pub fn undo_change() {
  end_drag()
  if @history.undo(edit @plan) { progress.keep_plan(@puzzle, @plan) }
}

pub fn redo_change() {
  end_drag()
  if @history.redo(edit @plan) { progress.keep_plan(@puzzle, @plan) }
}

pub fn release() {
  end_drag()
  @is_released = true
  @last_trails = List.filled_by(@plan.size, who => route.corners(@run, who, @run.last_tick()))
}

pub fn return_to_plan() { @is_released = false }

pub fn select(who: Size) {
  end_drag()
  @selected = who
}

pub fn set_heading(who: Size, heading: Heading) { set_aim(who, Aim { ..@plan[who], heading }) }

pub fn turn(who: Size, degrees: Int) {
  set_heading(who, geometry.turned(@plan[who].heading, degrees))
}

pub fn set_pace(who: Size, pace: Pace) { set_aim(who, Aim { ..@plan[who], pace }) }

// A walker's arrow reaches as far as they go in two seconds.
pub fn arrow_tip(who: Size) -> Point {
  aim = @plan[who]
  @puzzle.party[who].position.plus(
    geometry.along(aim.heading, aim.pace.stride * 2 * walker.ticks_per_second)
  )
}

fn reach(who: Size, point: Point) -> Int {
  min(point.minus(@puzzle.party[who].position).length(), point.minus(arrow_tip(who)).length())
}

// A press on a walker picks them, and a press anywhere else aims the one who's picked.
pub fn start_drag(pointer: Int, point: Point) {
  if @is_released or @drag is not none { return }

  @drag = Drag { pointer, before: @plan }
  nearest = List.filled_by(@plan.size, who => who).min_by(who => reach(who, point))
  if nearest is some(who) and reach(who, point) < grip_radius {
    @selected = who
  } else {
    move_drag(point)
  }
}

pub fn is_dragging(pointer: Int) -> Bool { @drag?.pointer == some(pointer) }

pub fn move_drag(point: Point) {
  origin = @puzzle.party[@selected].position
  if point.is_within(grip_radius, origin) { return }

  @plan[@selected].heading = point.minus(origin).heading()
}

pub fn end_drag() {
  if @drag.take() is some(drag) { finish_change(drag.before) }
}

pub fn cancel_drag() {
  if @drag.take() is some(drag) { @plan = drag.before }
}
