import ./puzzles
import ./walker { Aim }

test "a winning plan has its stars only while it's released, and is fixed until it's taken back" {
  first = puzzles.all[0]
  var round = Round(first, first.solution())
  expect round.stars == 0

  round.release()
  round.set_plan(first.opening_plan())
  expect round.stars == 3 and round.plan == first.solution()

  round.return_to_plan()
  round.set_plan(first.opening_plan())
  expect round.stars == 0 and round.plan == first.opening_plan()

  round.release()
  expect round.stars == 0
}

// Ada can do better than this plan by herself.
fn round_with_question() -> (Round, Hint) {
  var round =
    Round(puzzles.all[5], [Aim { heading: 321, pace: :walk }, Aim { heading: 64, pace: :hurry }])
  round.ask(0)
  answer = hint.of(round.question else panic("nothing was asked"))
  (round, answer)
}

fn turn(edit round: Round, who: Size, degrees: Int) {
  var plan = copy round.plan
  plan[who].heading += degrees
  round.set_plan(plan)
}

test "a hint stays through a release and changes to its own walker, and then goes for good" {
  var (round, answer) = round_with_question()
  turn(edit round, 1, 0)
  round.answer(answer)
  turn(edit round, 0, 1)
  round.release()
  round.ask(1)
  round.return_to_plan()
  expect round.hint == some(answer) and round.question is none

  turn(edit round, 1, 1)
  turn(edit round, 1, -1)
  expect round.hint is none
}

test "an answer that comes after its question was abandoned is ignored" {
  var (round, answer) = round_with_question()
  match each("turn", "release", "ask another", "ask again") {
    "turn" => {
      turn(edit round, 0, 1)
      turn(edit round, 0, -1)
    }
    "release" => round.release()
    "ask another" => round.ask(1)
    else => {
      turn(edit round, 1, 1)
      round.ask(0)
    }
  }

  round.answer(answer)
  expect round.hint is none
}
