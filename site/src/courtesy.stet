// How a walker sees a collision coming, and which way they step to avoid it.
//
// A walker's number is their place in the list, which the page shows counted from 1.
import ./walker { Walker }

// Two people whose middles come nearer than this have had a near collision.
pub const personal_space = 1300

// Nobody looks further ahead than this many ticks.
pub const foresight = 10

pub table Side | degrees: Int {
  left         | -45
  right        | 45
}

// A predicted collision with the walker numbered `other`, this many ticks from now.
pub data Threat { other: Size, ticks: Int }

// Whether two people would be too near after this many ticks, if neither changed course. Those who
// are already drawing apart are no danger to each other, however near they are.
spec fn would_collide(me: Walker, other: Walker, ticks: Int) -> Bool {
  (mine, theirs) = (me.velocity(), other.velocity())
  (x, y) = (other.position.x - me.position.x, other.position.y - me.position.y)
  (dx, dy) = (theirs.x - mine.x, theirs.y - mine.y)
  (later_x, later_y) = (x + dx * ticks, y + dy * ticks)

  1 <= ticks <= foresight
    and x * dx + y * dy < 0
    and later_x * later_x + later_y * later_y < personal_space * personal_space
}

// The first tick at which these two would be too near.
pub fn ticks_to_collision(me: Walker, other: Walker) -> Int? {
  claim if result is some(ticks) { would_collide(me, other, ticks) }
  claim every ticks in 1..=foresight {
    if would_collide(me, other, ticks) { result is some(first) and first <= ticks }
  }

  gap = other.position.minus(me.position)
  drift = other.velocity().minus(me.velocity())
  if gap.dot(drift) >= 0 { return none }

  for ticks in 1..=foresight {
    later = gap.plus(drift.times(ticks))
    if later.dot(later) < personal_space * personal_space { return ticks }
  }

  none
}

// Whether the walker numbered `me` can see a collision with `other` after this many ticks.
pub spec fn predicts(walkers: [Walker], me: Int, other: Int, ticks: Int) -> Bool {
  0 <= me < walkers.size
    and 0 <= other < walkers.size
    and me != other
    and walkers[me].is_walking()
    and not walkers[other].is_inside()
    and would_collide(walkers[me], walkers[other], ticks)
}

// The collision that a walker responds to.
pub fn earliest_threat(walkers: [Walker], me: Size) -> Threat? {
  require me < walkers.size

  // Nobody dodges a collision that isn't coming.
  claim if result is some(threat) { predicts(walkers, me, threat.other, threat.ticks) }

  // If any is coming, the walker picks the earliest, and among those the one with the lowest
  // number.
  claim every other in 0..walkers.size {
    every ticks in 1..=foresight {
      if predicts(walkers, me, other, ticks) {
        result is some(threat)
          and (threat.ticks < ticks or (threat.ticks == ticks and threat.other <= other))
      }
    }
  }

  if not walkers[me].is_walking() { return none }

  var earliest: Threat? = none
  for other, walker in walkers {
    // It's the best of those that have been looked at so far.
    invariant if earliest is some(known) {
      known.other < other and predicts(walkers, me, known.other, known.ticks)
    }

    invariant every seen in 0..other {
      every ticks in 1..=foresight {
        if predicts(walkers, me, seen, ticks) {
          earliest is some(known)
            and (known.ticks < ticks or (known.ticks == ticks and known.other <= seen))
        }
      }
    }

    if other == me or walker.is_inside() { continue }
    ticks = ticks_to_collision(walkers[me], walker) else continue
    if earliest is some(known) and known.ticks <= ticks { continue }
    earliest = Threat { other, ticks }
  }

  earliest
}

// How far to a walker's right the other would be when the two were nearest, if neither changed
// course. Only its sign matters, so it's scaled up to stay a whole number.
spec fn passing_offset(me: Walker, other: Walker) -> Int {
  (mine, theirs) = (me.velocity(), other.velocity())
  (x, y) = (other.position.x - me.position.x, other.position.y - me.position.y)
  (dx, dy) = (theirs.x - mine.x, theirs.y - mine.y)

  // They're nearest after `time / scale` ticks.
  (time, scale) = (-(x * dx + y * dy), dx * dx + dy * dy)
  (nearest_x, nearest_y) = (x * scale + dx * time, y * scale + dy * time)
  mine.x * nearest_y - mine.y * nearest_x
}

// Whether the other is coming the opposite way, along the very same line.
spec fn meet_dead_on(me: Walker, other: Walker) -> Bool {
  (mine, theirs) = (me.velocity(), other.velocity())
  (x, y) = (other.position.x - me.position.x, other.position.y - me.position.y)

  mine.x * y == mine.y * x
    and theirs.x * y == theirs.y * x
    and mine.x * theirs.x + mine.y * theirs.y < 0
}

// Nobody steps toward the side on which the other would pass, and two who meet dead on step right.
pub spec fn steps_away(me: Walker, other: Walker, side: Side) -> Bool {
  match side {
    :left => passing_offset(me, other) >= 0 and not meet_dead_on(me, other)
    :right => passing_offset(me, other) <= 0
  }
}

// A walker steps away from the side on which the other would brush past. Two who would meet dead on
// both keep to the right, and someone who'd be run into from behind makes room on that side.
pub fn side_to_step(me: Walker, other: Walker) -> Side {
  claim steps_away(me, other, result)

  approach = me.velocity().minus(other.velocity())
  is_right_of_approach = approach.cross(other.position.minus(me.position)) > 0
  is_being_overtaken = approach.dot(me.velocity()) < 0

  spec (across, along) =
    (approach.cross(other.position.minus(me.position)), approach.dot(me.velocity()))

  // The offset is the product of the two numbers whose signs were just tested.
  prove passing_offset(me, other) == across * along
  proof sign_of_product(across, along)

  if is_right_of_approach == is_being_overtaken { :right } else { :left }
}

proof fn sign_of_product(a: Int, b: Int) {
  claim if (a > 0) == (b < 0) { a * b <= 0 } else { a * b >= 0 }
}
