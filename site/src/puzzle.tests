import ./helpers { start }

// The walker meets a stranger head on, and is turned from north-west to north, into the bakery.
fn meeting() -> Puzzle {
  Puzzle {
    title: "",
    advice: "",
    street: Street { open_shops: [:bakery] },
    green_ticks: 100,
    party: [start(-7000, -4000, 315)],
    crowd: [start(-9500, -6500, 135)],
    par: 1,
  }
}

fn verdict_of(puzzle: Puzzle) -> Verdict { puzzle.judge(puzzle.run(puzzle.solution())) }

test "the stranger's sidestep doesn't count against par" {
  expect verdict_of(meeting()) == Verdict {
    home_count: 1,
    stranded: [],
    sidesteps: 1,
    stars: [:everyone_home, :nobody_stranded, :within_par],
  }
}

test "a stranded stranger costs one star, and going over par costs another" {
  hurried = verdict_of(Puzzle { ..meeting(), green_ticks: 50 })
  expect hurried.stranded == [1] and hurried.stars == [:everyone_home, :within_par]
  expect verdict_of(Puzzle { ..meeting(), par: 0 }).stars == [:everyone_home, :nobody_stranded]
}

test "a stranger who takes the door earns the player nothing" {
  verdict = verdict_of(Puzzle { ..meeting(), crowd: [start(-7200, -8000, 0)] })
  expect verdict.home_count == 0 and verdict.stars.is_empty()
}

test "the plan is what's walked, and not the puzzle's own solution" {
  run = meeting().run([Aim { heading: 270, pace: :amble }])
  expect run.walker(1, 0).position == Point { x: -7110, y: -4000 } and run.last_tick() == 100
}

test "every walker in the party is counted, for sidesteps and for getting home" {
  // The first walks straight into the bookshop, and only the second has to step aside.
  puzzle = Puzzle {
    ..meeting(),
    street: Street { open_shops: [:bakery, :books] },
    party: [start(7200, -7000, 0)] + meeting().party,
    par: 0,
  }

  verdict = verdict_of(puzzle)
  expect verdict.home_count == 2 and verdict.sidesteps == 1 and not verdict.stars.has(:within_par)

  half_closed = verdict_of(Puzzle { ..puzzle, street: meeting().street })
  expect half_closed.home_count == 1 and half_closed.stars.is_empty()
}

test "everyone begins by facing the middle" {
  puzzle = Puzzle {
    ..meeting(),
    party: [start(-6000, 6000, 0), start(6000, 6000, 0, pace: :hurry)],
  }

  expect puzzle.opening_plan()
    == [Aim { heading: 45, pace: :walk }, Aim { heading: 315, pace: :walk }]
}
