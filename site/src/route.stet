// The lines that people walk, for drawing.
import ./geometry { Point }
import ./run { Run }

// Where a walker started, each place where they turned, and where they are at the tick `until`.
pub fn corners(run: Run, who: Size, until: Size) -> List<Point> {
  var points: List<Point> = [run.walker(0, who).position]
  for tick in 0..until {
    now = run.walker(tick, who)
    if run.walker(tick + 1, who).aim != now.aim { points.push(now.position) }
  }

  points + [run.walker(until, who).position]
}

// The points as an SVG polyline wants them.
pub fn polyline(points: [Point]) -> Text { points.map(point => "{point.x},{point.y}").join(" ") }
