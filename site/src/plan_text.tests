expect write([Aim { heading: 70, pace: :walk }, Aim { heading: 0, pace: :hurry }])
  == "70.walk-0.hurry"

test "a plan reads back" (first: Aim, rest: List<Aim>) {
  plan = [first] + rest
  expect parse(write(plan), plan.size) == some(plan)
}

test "anything else is refused" {
  expect parse(each("", "70", "70.run", "360.walk", "-1.walk", "x.walk", "70.walk-70.walk"), 1)
    is none
}
