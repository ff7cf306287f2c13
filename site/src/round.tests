import ./puzzles

test "a winning plan has its stars only while it's released, and is fixed until it's taken back" {
  first = puzzles.all[0]
  var round = Round(first, first.solution())
  expect round.stars == 0

  round.release()
  round.set_plan(first.opening_plan())
  expect round.stars == 3 and round.plan == first.solution()

  round.return_to_plan()
  round.set_plan(first.opening_plan())
  expect round.stars == 0 and round.plan == first.opening_plan()

  round.release()
  expect round.stars == 0
}
