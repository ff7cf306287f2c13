import ./puzzle { Star }
import ./run { Run }
import ./street { is_in_road, is_in_square }

fn every_aim() -> List<Aim> {
  List.filled_by(360 * Pace.all.size, at => Aim { heading: at % 360, pace: Pace.all[at / 360] })
}

test "each puzzle's solution earns every star in exactly par, and its opening plan earns none" {
  puzzle = all[each(0..all.size)]
  verdict = puzzle.judge(puzzle.run(puzzle.solution()))
  expect verdict.stars == Star.all and verdict.sidesteps == puzzle.par
  expect puzzle.judge(puzzle.run(puzzle.opening_plan())).stars.is_empty()
}

test "every door is behind a planter, so nobody gets home alone however they're aimed" {
  set_time_limit(120s)
  puzzle = all[each(0..all.size)]

  // Half a minute is enough for the slowest to cross the square, so it isn't the light that stops
  // them.
  for member in puzzle.party {
    for aim in every_aim() {
      alone = Run(puzzle.street, [Start { ..member, aim }], 300)
      expect not alone.finish()[0].is_inside()
    }
  }
}

test "there's a door for each walker, and everyone starts on clear pavement" {
  puzzle = all[each(0..all.size)]
  expect Set.of(puzzle.street.open_shops).size == puzzle.party.size
  for Start { position, .. } in puzzle.party + puzzle.crowd {
    expect is_in_square(position) and not is_in_road(position)
    expect not puzzle.street.is_planted(position) and puzzle.street.door_at(position) is none
  }
}

test "left to itself, the crowd gets across and takes no door" {
  puzzle = all[each(0..all.size)]
  run = Run(puzzle.street, puzzle.crowd, puzzle.green_ticks)
  expect run.stranded().is_empty() and not run.finish().any(walker => walker.is_inside())
}

test "Mind Your Pace can't be done at a walk, as its advice says" {
  aim = Aim { heading: each(0..360), pace: :walk }
  expect all[1].judge(all[1].run([aim])).home_count == 0
}

test "Double Take can't be done in one sidestep, as its advice says" {
  set_time_limit(120s)
  for aim in every_aim() {
    verdict = all[2].judge(all[2].run([aim]))
    expect verdict.home_count == 0 or verdict.sidesteps >= 2
  }
}

test "the first three crossings are forgiving, with nine headings in a row that get home" {
  (index, first) = each((0, 64), (1, 317), (2, 166))
  puzzle = all[index]
  plan = [Aim { ..puzzle.solution()[0], heading: first + each(0..9) }]
  expect puzzle.judge(puzzle.run(plan)).home_count == 1
}
