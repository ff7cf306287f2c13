import ./puzzles
import ./walker { Aim }

test "a winning plan has its stars only while it's released, and is fixed until it's taken back" {
  first = puzzles.all[0]
  var round = Round(first, first.solution())
  expect round.stars == 0

  round.release()
  round.set_plan(first.opening_plan())
  expect round.stars == 3 and round.plan == first.solution()

  round.return_to_plan()
  round.set_plan(first.opening_plan())
  expect round.stars == 0 and round.plan == first.opening_plan()

  round.release()
  expect round.stars == 0
}

// Ada can do better than this plan by herself.
fn round_with_question() -> (Round, Hint) {
  var round =
    Round(puzzles.all[5], [Aim { heading: 321, pace: :walk }, Aim { heading: 64, pace: :hurry }])
  round.ask(0)
  answer = hint.of(round.question else panic("nothing was asked"))
  (round, answer)
}

fn turn(edit round: Round, who: Size, degrees: Int) {
  var plan = copy round.plan
  plan[who].heading += degrees
  round.set_plan(plan)
}

test "a hint stays through a release and changes to its own walker, and then goes for good" {
  var (round, answer) = round_with_question()
  turn(edit round, 1, 0)
  round.answer(answer)
  turn(edit round, 0, 1)
  round.release()
  round.ask(1)
  round.return_to_plan()
  expect round.hint == some(answer) and round.question is none

  turn(edit round, 1, 1)
  turn(edit round, 1, -1)
  expect round.hint is none
}

test "an answer that comes after its question was abandoned is ignored" {
  var (round, answer) = round_with_question()
  match each("turn", "release", "ask another", "ask again") {
    "turn" => {
      turn(edit round, 0, 1)
      turn(edit round, 0, -1)
    }
    "release" => round.release()
    "ask another" => round.ask(1)
    else => {
      turn(edit round, 1, 1)
      round.ask(0)
    }
  }

  round.answer(answer)
  expect round.hint is none
}

test "a locked walker keeps their aim, until a whole plan changes it" {
  crossing = puzzles.all[6]
  var round = Round(crossing, crossing.solution())
  round.toggle_lock(0)
  round.toggle_lock(1)
  for who in 0..3 { round.set_aim(who, Aim { heading: 5, pace: :amble }) }
  expect round.plan.map(aim => aim.heading) == [334, 21, 5]

  var plan = crossing.solution()
  plan[1] = each(Aim { heading: 22, pace: :walk }, Aim { heading: 21, pace: :amble })
  round.set_plan(plan)
  expect round.plan == plan and round.is_locked == [true, false, false]
}

test "a lone walker can't be locked, and a replay leaves the locks as they are" {
  var alone = Round(puzzles.all[0], puzzles.all[0].solution())
  alone.toggle_lock(0)
  expect alone.is_locked == [false]

  var round = Round(puzzles.all[3], puzzles.all[3].solution())
  round.toggle_lock(0)
  round.release()
  round.toggle_lock(each(0, 1))
  round.set_plan(puzzles.all[3].opening_plan())
  expect round.stars == 3
  round.return_to_plan()
  expect round.is_locked == [true, false]
}

test "a hint isn't followed while it would change a locked walker" {
  var (round, answer) = round_with_question()
  for who in 0..2 { round.toggle_lock(who) }
  round.answer(answer)
  round.follow_hint()
  expect round.locked_against_hint() == [0] and round.plan == answer.question.plan

  round.toggle_lock(0)
  round.follow_hint()
  expect round.plan == answer.goal and round.is_locked == [false, true]

  round.toggle_lock(0)
  expect round.locked_against_hint() == []
}
