test "the road is the same at all four corners" {
  (east, south) = (each(-1, 1), each(-1, 1))
  expect is_in_road(Point {})
  expect is_in_road(Point { x: 3999 * east, y: 9000 * south })
  expect is_in_road(Point { x: 9000 * east, y: 3999 * south })
  expect not is_in_road(Point { x: 4000 * east, y: 9000 * south })
  expect not is_in_road(Point { x: 9000 * east, y: 9000 * south })

  // The curb crosses the diagonal at 6000 - 2000 / √2, which is 4586.
  expect is_in_road(Point { x: 4580 * east, y: 4580 * south })
  expect not is_in_road(Point { x: 4590 * east, y: 4590 * south })
}

test "only an open shop's door can be reached" {
  street = Street { open_shops: [:bakery] }
  expect street.door_at(Point { x: -7200, y: -8801 }) == some(Shop.bakery)
  expect street.door_at(Point { x: -7200, y: -8800 }) is none
  expect street.door_at(Shop.books.door()) is none
}

test "a planter keeps a body's width clear" {
  street = Street { planters: [Planter { center: Point { x: 6000, y: 6000 }, radius: 700 }] }
  expect street.is_planted(Point { x: 7099, y: 6000 })
  expect not street.is_planted(Point { x: 7100, y: 6000 })
}
