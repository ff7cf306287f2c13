import ./helpers { start }
import ./street { Planter }

fn walkers_after(ticks: Int, starts: [Start], street: Street = Street {}) -> List<Walker> {
  var scene = Scene(starts)
  for _ in 0..ticks { scene = scene.next(street) }

  scene.walkers
}

test "someone alone walks straight, and stops at the edge of the square" {
  expect walkers_after(10, [start(0, 0, 90)])[0].position == Point { x: 1500, y: 0 }

  last = walkers_after(100, [start(0, 0, 90)])[0]
  expect last.position == Point { x: 9600, y: 0 } and last.status == :stopped(:edge)
}

test "two who meet head on both step right, and keep their new headings" {
  starts = [start(0, 2500, 0), start(0, -2500, 180)]
  expect walkers_after(3, starts).map(walker => walker.aim.heading) == [0, 180]
  expect walkers_after(4, starts).map(walker => walker.aim.heading) == [45, 225]
  expect walkers_after(50, starts).map(walker => walker.aim.heading) == [45, 225]
}

test "a planter stops a walker, and doesn't bend their path" {
  street = Street { planters: [Planter { center: Point { x: 3000, y: 0 }, radius: 700 }] }
  last = walkers_after(40, [start(0, 0, 90)], street: street)[0]
  expect last.position == Point { x: 1800, y: 0 }
  expect last.status == :stopped(:planter) and last.aim.heading == 90
}

test "a door lets in the first to come, and turns the next away" {
  starts = [start(-7200, -3000, 0), start(-7200, -7000, 0)]
  walkers = walkers_after(60, starts, street: Street { open_shops: [:bakery] })
  expect walkers[0].status == :stopped(:taken_door(:bakery))
  expect walkers[1].status == :inside(:bakery)
}

test "of two who reach a door on the same tick, the lower number goes in" {
  east = each(-700, 700)
  starts = [start(-7200 + east, -8000, 0), start(-7200 - east, -8000, 0)]
  walkers = walkers_after(8, starts, street: Street { open_shops: [:bakery] })
  expect walkers[0].status == :inside(:bakery)
  expect walkers[1].status == :stopped(:taken_door(:bakery))
}

test "a shop that's closed lets nobody in" {
  expect walkers_after(40, [start(-7200, -7000, 0)])[0].status == :stopped(:edge)
}

test "a planter that stands at the edge is named as what stopped a walker" {
  street = Street { planters: [Planter { center: Point { x: 10_400, y: 0 }, radius: 300 }] }
  last = walkers_after(100, [start(0, 0, 90)], street: street)[0]
  expect last.position == Point { x: 9600, y: 0 } and last.status == :stopped(:planter)
}

test "a walker steps away from the one they dodge, though someone nearer is on the other side" {
  east = each(-1, 1)
  scene = Scene([start(-1400 * east, 0, 0), start(0, 0, 0), start(300 * east, -3000, 180)])
  expect scene.sidestep_of(1)?.threat.other == some(2)
  expect scene.sidestep_of(1)?.side == some(if east > 0 { Side.left } else { Side.right })
}
