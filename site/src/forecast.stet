// What the player may see of a plan before releasing it: each walker's path as far as their first
// sidestep, and a little beyond. The rest has to be judged by eye.
import ./geometry { Heading, Point }
import ./route
import ./run { Event, Run }
import ./walker { Status }

const glimpse_ticks = 20

// `heading` and `status` are how the walker is at the end of `path`.
pub data Forecast { path: List<Point>, meeting: Event?, heading: Heading, status: Status }

pub fn of(run: Run, events: [Event], who: Size) -> Forecast {
  meeting = events.first_where(event => event.sidestep.who == who)
  until = if meeting is some(event) {
    min(event.tick + glimpse_ticks, run.last_tick())
  } else {
    run.last_tick()
  }

  last = run.walker(until, who)

  Forecast {
    path: route.corners(run, who, until),
    meeting,
    heading: last.aim.heading,
    status: last.status,
  }
}
