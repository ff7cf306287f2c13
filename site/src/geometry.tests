expect along(0, 1000) == Point { x: 0, y: -1000 }
expect along(90, 1000) == Point { x: 1000, y: 0 }
expect along(210, 1000) == Point { x: -500, y: 866 }
expect turned(350, 30) == 20 and turned(10, -30) == 340
expect Point { x: 3000, y: -4000 }.length() == 5000

test "east is to the right of north" { expect along(0, 10).cross(along(90, 10)) > 0 }

test "a point at exactly the distance isn't nearer than it" {
  corner = Point { x: 300, y: 400 }
  expect Point {}.is_nearer_than(501, corner) and not Point {}.is_nearer_than(500, corner)
}

test "a heading reads back from its displacement" {
  heading = each(0..360)
  expect along(heading, 2000).heading() == heading
}
