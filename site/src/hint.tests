import ./plan_text
import ./puzzles

fn hint_for(crossing: Int, text: Str, who: Size) -> (Advice, Text) {
  puzzle = puzzles.all[crossing - 1]
  plan = plan_text.parse(text, puzzle.party.size) else panic("not a plan")
  hint = of(Question { puzzle, plan, who })
  (hint.advice, plan_text.write(hint.goal))
}

fn aims(group: List<Size>, home_count: Size, stars: Size) -> Advice {
  :aim(group, Score { home_count, stars })
}

test "a win is helped on to three stars, and then needs no hint" {
  expect hint_for(1, "66.walk", 0) == (aims([0], 1, 3), "70.walk")
  expect hint_for(1, "70.walk", 0) == (Advice.needless, "70.walk")
}

test "of two runs as wide, the hint is at the nearer" {
  expect hint_for(4, "133.walk-47.walk", 0) == (aims([0], 1, 0), "119.hurry-47.walk")
  expect hint_for(4, "90.walk-47.walk", 0) == (aims([0], 1, 0), "74.hurry-47.walk")
}

test "a walker who can't do better alone points to one who can" {
  expect hint_for(4, "119.hurry-47.walk", 0) == (Advice.try_other(1), "119.hurry-47.walk")
  expect hint_for(4, "119.hurry-47.walk", 1) == (aims([1], 2, 3), "119.hurry-102.walk")
}

test "whoever is home already isn't given up for nothing" {
  set_time_limit(120s)
  plan = "312.amble-146.amble-340.amble"
  expect hint_for(8, plan, 1).0 == :try_other(0)
  expect hint_for(8, plan, 0) == (aims([0], 2, 0), "344.hurry-146.amble-340.amble")
}

test "a run of good aims may cross north" {
  expect hint_for(6, "321.walk-64.hurry", 0) == (aims([0], 1, 0), "353.amble-64.hurry")
}

test "when nobody can do better alone, anyone's hint is for the smallest group that can" {
  set_time_limit(120s)
  expect hint_for(7, "291.hurry-12.walk-323.walk", each(0, 1, 2))
    == (aims([0, 1], 3, 2), "334.hurry-21.walk-323.walk")
}

test "a tie between groups goes to the lower numbers, and sometimes everyone has to change" {
  set_time_limit(120s)

  // In the first plan, Bo and Cy together would do better too.
  (plan, advice, goal) = each(
    ("185.hurry-311.amble-26.amble", aims([0, 2], 2, 0), "96.amble-311.amble-55.walk"),
    ("37.walk-261.hurry-241.amble", aims([0, 1, 2], 3, 3), "96.amble-219.amble-55.walk"),
  )
  expect hint_for(9, plan, 1) == (advice, goal)
}

test "groups are tried from the smallest, and then by the lowest numbers" {
  expect groups_of(3) == [[], [0], [1], [2], [0, 1], [0, 2], [1, 2], [0, 1, 2]]
}

// This judges a plan afresh, and doesn't go through Score.
fn released(puzzle: Puzzle, plan: Plan) -> (Size, Size) {
  verdict = puzzle.judge(puzzle.run(plan))
  (verdict.home_count, verdict.stars.size)
}

fn expect_hints_lead_to_three_stars(puzzle: Puzzle, start: Plan, first: Size) {
  var plan = copy start
  while released(puzzle, plan).1 < 3 {
    var hint = of(Question { puzzle, plan, who: first })
    if hint.advice is :try_other(other) { hint = of(Question { puzzle, plan, who: other }) }
    :aim(group, promise) = hint.advice else panic("the hint leads nowhere")
    expect released(puzzle, hint.goal) == (promise.home_count, promise.stars)
    expect released(puzzle, hint.goal) > released(puzzle, plan)
    for who in 0..plan.size { expect (hint.goal[who] != plan[who]) == group.has(who) }

    plan = copy hint.goal
  }

  expect of(Question { puzzle, plan, who: first }).advice == :needless
}

test "on every crossing, following the hints keeps each promise and reaches three stars" {
  set_time_limit(120s)
  puzzle = puzzles.all[each(0..puzzles.all.size)]
  expect_hints_lead_to_three_stars(puzzle, puzzle.opening_plan(), puzzle.party.size - 1)
}

// This crossing has no crowd, so it's quick, and its two walkers often have to change together.
test "from any plan for Just the Two of Us, the hints reach three stars" (ada: Aim, bo: Aim) {
  set_time_limit(120s)
  expect_hints_lead_to_three_stars(puzzles.all[5], [ada, bo], bo.heading % 2)
}
