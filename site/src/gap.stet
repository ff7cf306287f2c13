// A near miss, drawn as a measure from the walker to the edge of the mat.
import ./game
import ./geometry { Point }
import ./miss { Miss }
import ./street { mat_radius }
import ./wording

// The label stands this far to one side, clear of the walker.
const label_offset = 1900

pub view Gap(miss: Miss) {
  from = game.run.walker(miss.tick, miss.who).position
  door = miss.shop.door()
  outward = from.minus(door)
  to = door.plus(scaled(outward, mat_radius))
  bar = scaled(Point { x: -outward.y, y: outward.x }, 350)

  // It goes on the side that's toward the middle of the square, where there's room.
  aside = scaled(bar, if bar.dot(from) < 0 { label_offset } else { -label_offset })
  label = Point { x: (from.x + to.x) / 2, y: (from.y + to.y) / 2 }.plus(aside)
  ends = [from, to].map(end => "M {end.x - bar.x} {end.y - bar.y} l {2 * bar.x} {2 * bar.y}")
  measure = "M {from.x} {from.y} L {to.x} {to.y} {ends.join(" ")}"

  <g class="gap">
    <path class="casing" d={measure}/>
    <path class="measure" d={measure}/>
    <g transform="translate({label.x} {label.y})">
      <rect x="-1200" y="-500" width="2400" height="1000" rx="300"/>
      <text>{wording.meters(miss.tenths)}</text>
    </g>
  </g>
}

fn scaled(direction: Point, length: Int) -> Point {
  Point {
    x: direction.x * length / direction.length(),
    y: direction.y * length / direction.length(),
  }
}
