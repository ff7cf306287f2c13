import ./courtesy { Threat }
import ./geometry { Heading, Point }
import ./helpers { start }
import ./street { Planter, Shop, body_radius, is_in_square }
import ./walker { Pace }

test "the replay says who gave way to whom, and when" {
  // The third walker is nowhere near the other two.
  run = Run(Street {}, [start(0, 2500, 0), start(0, -2500, 180), start(8000, 8000, 0)], 30)
  expect run.events() == [
    Event {
      tick: 3,
      sidestep: Sidestep { who: 0, threat: Threat { other: 1, ticks: 10 }, side: :right },
    },
    Event {
      tick: 3,
      sidestep: Sidestep { who: 1, threat: Threat { other: 0, ticks: 10 }, side: :right },
    },
  ]
}

test "giving way needn't be mutual" {
  // The first would meet the second in 6 ticks, but the second would meet the third in 3.
  starts = [start(-600, 3000, 0), start(0, 300, 180), start(700, 2100, 0)]
  firsts = Run(Street {}, starts, 1).events()
  expect firsts.map(event => (event.sidestep.who, event.sidestep.threat.other))
    == [(0, 1), (1, 2), (2, 1)]
}

test "someone is stranded until the very tick at which they reach the curb" {
  // The far curb is 11,000 mm off, which takes 74 strides of 150.
  starts = [start(7000, 7000, 0)]
  expect Run(Street {}, starts, 73).stranded() == [0]
  expect Run(Street {}, starts, 74).stranded().is_empty()
}

test "someone who has stopped in the road is stranded, and someone on the pavement isn't" {
  run = Run(Street {}, [start(8000, 8000, 90), start(0, 8000, 180)], 50)
  expect run.stranded() == [1]
  expect run.halt_of(1) == 11
}

test "an empty crossing has nothing to report" {
  run = Run(Street {}, [], each(0, 5))
  expect run.events().is_empty() and run.stranded().is_empty()
}

type Meters = Int where -9 <= it <= 9

test "in any crowd, nobody ends up in a planter, outside the square, or both indoors and stranded" (
  people: List<(Meters, Meters, Heading, Pace)>,
) {
  // The planter fits between the whole meters at which people start.
  planter = Planter { center: Point { x: 5500, y: 5500 }, radius: 300 }
  street = Street { open_shops: Shop.all, planters: [planter] }
  starts = people[..min(people.size, 12)].map(
    ((x, y, heading, pace)) => start(x * 1000, y * 1000, heading, pace: pace)
  )
  run = Run(street, starts, 80)
  for who, walker in run.finish() {
    expect is_in_square(walker.position) and not planter.blocks(walker.position)
    expect not (walker.is_inside() and run.stranded().has(who))
  }
}

type Offset = Int where -1500 <= it <= 1500

test "two people on their own never bump, however their paths cross" (
  heading: Heading,
  paces: (Pace, Pace),
  offset: (Offset, Offset),
) {
  // Each would be near the middle after 35 ticks.
  first = geometry.along(180, paces.0.stride * 35)
  second = geometry.along(heading, -paces.1.stride * 35).plus(Point { x: offset.0, y: offset.1 })
  if first.is_nearer_than(courtesy.personal_space, second) { return }

  run = Run(
    Street {},
    [start(first.x, first.y, 0, pace: paces.0), start(second.x, second.y, heading, pace: paces.1)],
    70,
  )
  for scene in run.scenes {
    expect not scene.walkers[0].position.is_nearer_than(2 * body_radius, scene.walkers[1].position)
  }
}
