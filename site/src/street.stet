// The place itself: two roads that cross in the middle of a square, with shops round its edge.
import ./geometry { Heading, Point, squared_distance }

// Shop fronts and waiting cars close off the square at this distance from its middle.
pub const half_square = 10_000
pub const half_road = 4000
pub const curb_radius = 2000

// Whoever steps this near to an open shop's door has reached it.
pub const mat_radius = 1200

// A walker's middle stays this far from a planter's rim.
pub const body_radius = 400

// A shop's door is at (x, y), and `facing` is the way that someone looks as they go in.
pub table Shop | title: Str    | x: Int  | y: Int  | facing: Heading {
  bakery       | "Bakery"      | -7200   | -10_000 | 0
  books        | "Bookshop"    | 7200    | -10_000 | 0
  florist      | "Florist"     | 10_000  | -7200   | 90
  records      | "Record shop" | 10_000  | 7200    | 90
  cafe         | "Café"        | 7200    | 10_000  | 180
  noodles      | "Noodle bar"  | -7200   | 10_000  | 180
  hatter       | "Hat shop"    | -10_000 | 7200    | 270
  toys         | "Toy shop"    | -10_000 | -7200   | 270
}

pub fn Shop.door(self) -> Point { Point { x: @x, y: @y } }

pub data Planter { center: Point, radius: Int }

pub fn Planter.blocks(self, point: Point) -> Bool {
  point.is_nearer_than(@radius + body_radius, @center)
}

// The parts of the street that differ from one puzzle to the next.
pub data Street { open_shops: List<Shop> = [], planters: List<Planter> = [] }

pub fn Street.is_planted(self, point: Point) -> Bool {
  claim result == any planter in @planters {
    reach = planter.radius + body_radius
    squared_distance(point, planter.center) < reach * reach
  }

  @planters.any(planter => planter.blocks(point))
}

pub fn Street.door_at(self, point: Point) -> Shop? {
  // Only an open shop's mat counts, and every part of it does.
  claim every shop: Shop {
    is_on_mat = squared_distance(point, Point { x: shop.x, y: shop.y }) < mat_radius * mat_radius
    (result == some(shop)) == (@open_shops.has(shop) and is_on_mat)
  }

  @open_shops.first_where(shop => point.is_nearer_than(mat_radius, shop.door()))
}

pub fn is_in_square(point: Point) -> Bool {
  spec limit = half_square - body_radius
  claim result == (-limit <= point.x <= limit and -limit <= point.y <= limit)

  max(point.x.abs(), point.y.abs()) <= half_square - body_radius
}

// Each corner's pavement is a block, and all that lies within the curb's radius of it.
spec fn squared_distance_to_block(point: Point) -> Int {
  corner = half_road + curb_radius
  (x, y) = (max(corner - max(point.x, -point.x), 0), max(corner - max(point.y, -point.y), 0))
  x * x + y * y
}

// The road is a cross, with a rounded curb at each of its four inner corners.
pub fn is_in_road(point: Point) -> Bool {
  claim if squared_distance_to_block(point) > curb_radius * curb_radius { result }
  claim if squared_distance_to_block(point) < curb_radius * curb_radius { not result }

  folded = Point { x: point.x.abs(), y: point.y.abs() }
  if folded.x < half_road or folded.y < half_road { return true }

  bend = half_road + curb_radius
  folded.x < bend
    and folded.y < bend
    and not folded.is_nearer_than(curb_radius, Point { x: bend, y: bend })
}
