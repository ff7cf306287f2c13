import ./geometry { Point }
import ./helpers { bystander_at, walker_at }

const northbound = Walker { position: Point {}, aim: walker.Aim { heading: 0, pace: :walk } }

test "a collision is seen up to a second ahead" {
  // Two who walk at each other close by 300 mm a tick.
  expect ticks_to_collision(northbound, walker_at(0, -2000, 180)) == some(3)
  expect ticks_to_collision(northbound, walker_at(0, -4299, 180)) == some(10)
  expect ticks_to_collision(northbound, walker_at(0, -4300, 180)) is none
}

test "there's no collision with someone who passes just clear, keeps step or is leaving" {
  expect ticks_to_collision(northbound, walker_at(1299, -1500, 180)) == some(5)
  expect ticks_to_collision(northbound, walker_at(1300, -1500, 180)) is none
  expect ticks_to_collision(northbound, walker_at(500, 0, 0)) is none
  expect ticks_to_collision(northbound, walker_at(0, 200, 180)) is none
}

test "the earliest collision counts, and not the nearest person or the lowest number" {
  walkers = [northbound, bystander_at(0, -2000), walker_at(0, -2400, 180)]
  expect earliest_threat(walkers, 0) == some(Threat { other: 2, ticks: 4 })
}

test "a tie goes to the lower number, whichever side it's on" {
  east = each(-600, 600)
  walkers = [walker_at(east, -2000, 180), northbound, walker_at(-east, -2000, 180)]
  expect earliest_threat(walkers, 1) == some(Threat { other: 0, ticks: 3 })
}

test "someone who stands still is avoided but doesn't dodge, and someone indoors is ignored" {
  walkers = [northbound, bystander_at(0, -2000)]
  expect earliest_threat(walkers, 0) == some(Threat { other: 1, ticks: 5 })
  expect earliest_threat(walkers, 1) is none

  shopper = Walker { ..walkers[1], status: :inside(:bakery) }
  expect earliest_threat([northbound, shopper], 0) is none
}

test "a walker steps away from the other, and to the right if it's dead on" {
  expect side_to_step(northbound, walker_at(300, -3000, 180)) == :left
  expect side_to_step(northbound, walker_at(-300, -3000, 180)) == :right
  expect side_to_step(northbound, walker_at(0, -3000, 180)) == :right
}

test "someone who's overtaken steps the other way from the one who overtakes" {
  east = each(-300, 0, 300)
  overtaker = walker_at(east, 1200, 0, pace: :hurry)
  expect side_to_step(overtaker, northbound) == (if east < 0 { Side.left } else { Side.right })
  expect side_to_step(northbound, overtaker) != side_to_step(overtaker, northbound)
}
