import ./helpers { start }
import ./plan_text
import ./puzzles
import ./scene { Start }

fn miss_on(crossing: Int, text: Str, who: Size) -> Miss? {
  puzzle = puzzles.all[crossing - 1]
  plan = plan_text.parse(text, puzzle.party.size) else panic("not a plan")
  of(puzzle.street, puzzle.run(plan), who)
}

fn first_miss(open_shops: List<Shop>, starts: [Start], ticks: Size) -> Miss? {
  place = Street { open_shops }
  of(place, Run(place, starts, ticks), 0)
}

test "a loss is measured if it came within three meters" {
  expect miss_on(1, "73.walk", 0) == Miss { who: 0, shop: :books, tick: 157, tenths: 3 }
  expect miss_on(1, "45.walk", 0) is none

  plan = "304.walk-135.hurry-287.walk"
  expect miss_on(8, plan, 0) == Miss { who: 0, shop: :noodles, tick: 93, tenths: 28 }
  expect miss_on(8, plan, each(1, 2)) is none
}

test "someone who's home has missed nothing, and nobody misses a shop that's been entered" {
  expect miss_on(4, "119.hurry-46.hurry", each(0, 1)) is none

  // The second of these takes the bakery only after the first has gone by it, heading west.
  starts = [start(-7000, -8000, 270), start(-7200, -2000, 0)]
  expect first_miss([:bakery], starts, 30)?.tenths == some(9)
  expect first_miss([:bakery], starts, 60) is none
}

test "a gap is rounded up to a tenth, from nothing at all to exactly three meters" {
  // The bakery's mat ends at (-7200, -8800). A millimeter aside adds far less than one to the gap.
  (aside, gap, tenths) = each(
    (0, 0, some(1)),
    (0, 100, some(1)),
    (1, 100, some(2)),
    (0, 2720, some(28)),
    (0, 3000, some(30)),
    (1, 3000, none),
  )
  expect first_miss([:bakery], [start(-7200 + aside, -8800 + gap, 180)], 5)?.tenths == tenths
}

test "the light's last tick counts, and a walker who has stopped is timed from when they got there" {
  expect first_miss([:bakery], [start(-7200, -7000, 0)], 12)?.tick == some(12)
  expect first_miss([:bakery], [start(-5000, -9000, 0)], 12)?.tick == some(4)
}

test "a tie goes to the earlier tick, and then to the shop's name" {
  // This walker's strides mirror each other about the diagonal between the two doors.
  expect first_miss([:books, :florist], [start(7318, -6682, 315)], 6)
    == Miss { who: 0, shop: :florist, tick: 0, tenths: 16 }

  // The café comes after the record shop round the square.
  shops: List<Shop> = each([Shop.records, Shop.cafe], [Shop.cafe, Shop.records])
  expect first_miss(shops, [start(8000, 8000, 315)], 6)?.shop == some(Shop.cafe)
}
