// Where to draw someone at any moment of a replay, including those between two ticks.
import ./geometry { Heading, Point }
import ./run { Run }

// Someone who's let in takes this many ticks to cross the mat, and then stands in the doorway.
const entering_ticks = 8.0
const doorway_depth = 300

const widest_swing = 190.0
const millimeters_per_swing = 260.0

pub data Pose { at: Point, heading: Heading, swing: Int = 0 }

pub fn of(run: Run, who: Size, time: F64) -> Pose {
  tick = time.floor().to_int_clamped(0, run.last_tick())
  now = run.walker(tick, who)
  if now.status is :inside(shop) {
    doorway = shop.door().plus(geometry.along(shop.facing, doorway_depth))
    progress = min((time - F64(run.halt_of(who))) / entering_ticks, 1.0)
    return Pose { at: between(now.position, doorway, progress), heading: shop.facing }
  }

  next = run.walker(min(tick + 1, run.last_tick()), who)
  phase = time * F64(now.aim.pace.stride) / millimeters_per_swing
  Pose {
    at: between(now.position, next.position, time - F64(tick)),
    heading: next.aim.heading,
    swing: if now.is_walking() { (phase.sin() * widest_swing).to_int_clamped() } else { 0 },
  }
}

fn between(from: Point, to: Point, fraction: F64) -> Point {
  gap = to.minus(from)
  from.plus(Point {
    x: (F64(gap.x) * fraction).to_int_clamped(),
    y: (F64(gap.y) * fraction).to_int_clamped(),
  })
}
