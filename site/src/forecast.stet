// What the player may see of a plan before releasing it: each walker's path as far as their first
// sidestep, and a little beyond. The rest has to be judged by eye.
import ./geometry { Heading, Point }
import ./route
import ./run { Event, Run }
import ./walker { Status }

const glimpse_ticks = 20

// `heading` and `status` are how the walker is at the end of `path`.
pub data Forecast { path: List<Point>, meeting: Event?, heading: Heading, status: Status }

pub fn of(run: Run, who: Size) -> Forecast {
  require who < run.finish().size

  // The meeting is the walker's first sidestep, and there's none only if they take none.
  claim if result.meeting is some(event) {
    event.tick < run.last_tick() and run.scenes[event.tick].sidestep_of(who) == some(event.sidestep)
  }

  claim every tick in 0..(result.meeting?.tick else run.last_tick()) {
    run.scenes[tick].sidestep_of(who) is none
  }

  // The path is the one that will be walked, to two seconds past that or until the light changes.
  spec end = min((result.meeting?.tick else run.last_tick()) + 20, run.last_tick())
  claim result.path == route.walked(run, who, end)
  claim result.heading == run.scenes[end].walkers[who].aim.heading
  claim result.status == run.scenes[end].walkers[who].status

  meeting = first_sidestep(run, who)
  until = if meeting is some(event) {
    min(event.tick + glimpse_ticks, run.last_tick())
  } else {
    run.last_tick()
  }

  last = run.walker(until, who)

  Forecast {
    path: route.corners(run, who, until),
    meeting,
    heading: last.aim.heading,
    status: last.status,
  }
}

fn first_sidestep(run: Run, who: Size) -> Event? {
  for tick in 0..run.last_tick() {
    if run.scenes[tick].sidestep_of(who) is some(sidestep) { return Event { tick, sidestep } }
  }

  none
}
