import ./helpers { start }
import ./street { Street }

const bakery_street = Street { open_shops: [:bakery] }

test "the first to a door is home on the stride that reaches the mat, and the next is told who" {
  // The mat is 1,800 mm ahead of the second walker. Twelve strides only reach its rim.
  run = Run(bakery_street, [start(-7200, -3000, 0), start(-7200, -7000, 0)], 60)
  expect of(run, 1) == :home(:bakery, 13) and of(run, 0) == :turned_away(:bakery, 1)
}

test "someone can get home on the light's last tick, but not after it" {
  starts = [start(-7200, -7000, 0)]
  expect of(Run(bakery_street, starts, 13), 0) == :home(:bakery, 13)
  expect of(Run(bakery_street, starts, each(0, 12)), 0) == :still_walking
}
