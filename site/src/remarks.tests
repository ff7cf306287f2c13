import ./helpers { start }
import ./street { Street }

fn said(party_size: Size, tick: Size) -> List<Text> {
  run = Run(Street {}, [start(0, 2500, 0), start(0, -2500, 180)], 30)
  at(run, run.events(), party_size, tick).map(remark => "{remark.who}: {remark.words}")
}

test "two who give way to each other both say so, for a while" {
  expect said(1, 2).is_empty() and said(1, 17).is_empty()
  expect said(1, each(3, 16)) == ["0: After you!", "1: No, after you!"]
}

test "strangers pass in silence, but cry out when they're stranded" {
  expect said(0, 3).is_empty()
  expect said(0, 30) == ["0: Stranded!", "1: Stranded!"]
}
