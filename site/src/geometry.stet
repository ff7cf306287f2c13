// Places and directions. Everything is a whole number, so a plan plays out in just the same way on
// every machine.

// A position or a displacement in millimeters, with x pointing east and y pointing south.
pub data Point { x: Int = 0, y: Int = 0 }

pub fn Point.plus(self, other: Point) -> Point { Point { x: @x + other.x, y: @y + other.y } }
pub fn Point.minus(self, other: Point) -> Point { Point { x: @x - other.x, y: @y - other.y } }
pub fn Point.times(self, factor: Int) -> Point { Point { x: @x * factor, y: @y * factor } }
pub fn Point.dot(self, other: Point) -> Int { @x * other.x + @y * other.y }

// This is positive when `other` points to the right of this direction.
pub fn Point.cross(self, other: Point) -> Int { @x * other.y - @y * other.x }

pub spec fn squared_distance(a: Point, b: Point) -> Int {
  (a.x - b.x) * (a.x - b.x) + (a.y - b.y) * (a.y - b.y)
}

pub fn Point.is_nearer_than(self, distance: Int, other: Point) -> Bool {
  claim result == (squared_distance(self, other) < distance * distance)

  gap = other.minus(self)
  gap.dot(gap) < distance * distance
}

// Degrees clockwise from north, as on a compass.
pub type Heading = Int where 0 <= it < 360

pub fn turned(heading: Heading, degrees: Int) -> Heading { (heading + degrees).floor_mod(360) }

const sine_scale = 10_000
const sines: List<Int> = List.filled_by(360, degrees => scaled_sine(degrees))

fn scaled_sine(degrees: Int) -> Int {
  (F64(degrees).to_radians().sin() * F64(sine_scale)).round().to_int_clamped()
}

// The displacement that goes `distance` along a heading.
pub fn along(heading: Heading, distance: Int) -> Point {
  Point {
    x: distance * sines[heading] / sine_scale,
    y: -distance * sines[turned(heading, 90)] / sine_scale,
  }
}

// The heading that's nearest to this direction.
pub fn Point.heading(self) -> Heading {
  turned(0, F64(@x).atan2(F64(-@y)).to_degrees().round().to_int_clamped())
}

pub fn Point.length(self) -> Int { @dot(self).isqrt() }
