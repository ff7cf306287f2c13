// The lines that people walk, for drawing.
import ./geometry { Point }
import ./run { Run }

spec fn turns_at(run: Run, who: Size, tick: Size) -> Bool {
  run.scenes[tick].sidestep_of(who) is not none
}

spec fn place_at(run: Run, who: Size, tick: Size) -> Point {
  run.scenes[tick].walkers[who].position
}

spec fn turns_before(run: Run, who: Size, until: Size) -> [Point] {
  range_list(0, until)
    .filter(tick => turns_at(run, who, tick))
    .map(tick => place_at(run, who, tick))
}

// The line through a walker's start, each of their sidesteps in order, and where they've got to.
pub spec fn walked(run: Run, who: Size, until: Size) -> [Point] {
  [place_at(run, who, 0)] + turns_before(run, who, until) + [place_at(run, who, until)]
}

// Such a line leaves nothing out. Where it has no corner, the walker repeats their last stride, or
// stands still.
pub proof fn is_straight_between_corners(run: Run, who: Size, tick: Size) {
  require who < run.finish().size, 0 < tick < run.last_tick(), not turns_at(run, who, tick)

  spec (last, now) = (place_at(run, who, tick - 1), place_at(run, who, tick))
  spec next = place_at(run, who, tick + 1)
  claim next == now or (next.x - now.x == now.x - last.x and next.y - now.y == now.y - last.y)
}

// Where a walker started, each place where they turned, and where they are at the tick `until`.
pub fn corners(run: Run, who: Size, until: Size) -> List<Point> {
  require who < run.finish().size, until <= run.last_tick()
  claim result == walked(run, who, until)

  var points: List<Point> = [run.walker(0, who).position]
  for tick in 0..until {
    invariant points == [place_at(run, who, 0)] + turns_before(run, who, tick)

    now = run.walker(tick, who)
    prove (run.walker(tick + 1, who).aim != now.aim) == turns_at(run, who, tick)
    if run.walker(tick + 1, who).aim != now.aim { points.push(now.position) }
  }

  points + [run.walker(until, who).position]
}

// The points as an SVG polyline wants them.
pub fn polyline(points: [Point]) -> Text { points.map(point => "{point.x},{point.y}").join(" ") }
