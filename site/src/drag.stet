// Aiming by a drag on the street. Its aims are only on show until it ends, when they're saved as
// one Undo step. If it's canceled, they're put back.
import ./game
import ./geometry { Point }
import ./history { Version }
import ./moves
import ./walker { Aim, ticks_per_second }

// A press this near to a walker, or to the tip of their arrow, takes hold of them.
const grip_radius = 1100

// While a pointer is aiming, this has its id and the plan as it was before.
data Hold { pointer: Int, before: Version }
var hold: Hold? = none

pub live is_under_way = @hold is not none

// A drag never has a locked walker's aim to put back.
tested claim if @hold is some(hold) {
  every who in 0..game.plan.size {
    not game.is_locked(who) or game.plan[who] == hold.before.shown[who]
  }
}

pub fn is_held_by(pointer: Int) -> Bool { @hold?.pointer == some(pointer) }

// A press on a walker picks them, and a press anywhere else aims the one who's picked.
pub fn start(pointer: Int, point: Point) {
  if game.is_released or @is_under_way { return }

  @hold = Hold { pointer, before: history.version }
  match walker_gripped_at(point) {
    some(who) => game.set_picked(who)
    none => move_to(point)
  }
}

pub fn move_to(point: Point) {
  who = game.picked
  origin = game.puzzle.party[who].position
  if point.is_nearer_than(grip_radius, origin) { return }

  moves.aim_without_saving(who, Aim { ..game.plan[who], heading: point.minus(origin).heading() })
}

pub fn end_and_save() {
  if @hold.take() is some(hold) { history.record_aims_and_save(hold.before) }
}

pub fn cancel() {
  if @hold.take() is some(hold) { game.show_plan(hold.before.shown) }
}

// A walker's arrow reaches as far as they go in two seconds.
pub fn arrow_tip(who: Size) -> Point {
  aim = game.plan[who]
  game.puzzle.party[who].position.plus(
    geometry.along(aim.heading, aim.pace.stride * 2 * ticks_per_second)
  )
}

fn walker_gripped_at(point: Point) -> Size? {
  nearest = try List.filled_by(game.plan.size, who => Size(who)).min_by(who => reach(who, point))
  if reach(nearest, point) < grip_radius { nearest } else { none }
}

fn reach(who: Size, point: Point) -> Int {
  min(point.minus(game.puzzle.party[who].position).length(), point.minus(arrow_tip(who)).length())
}
