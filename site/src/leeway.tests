import ./walker { Pace }

fn span(first: Heading, width: Int, pace: Pace = :walk) -> List<Aim> {
  List.filled_by(width, at => Aim { heading: (first + at) % 360, pace })
}

fn pick(aims: [Aim], present: Heading = 0) -> Text {
  roomiest(aims, present).map(aim => "{aim.heading}.{aim.pace.name}") else "nothing"
}

test "the middle of a run is picked, or the first of two going clockwise" {
  expect pick(span(69, 5)) == "71.walk" and pick(span(69, 4), present: 90) == "70.walk"
  expect pick(span(69, 1)) == "69.walk" and pick([]) == "nothing"
}

test "a run may cross north, but not from one pace to another" {
  expect pick(span(345, 17)) == "353.walk" and pick(span(359, 2)) == "359.walk"
  expect pick(span(357, 3, :amble) + span(0, 3) + span(100, 4)) == "101.walk"
}

test "the widest run wins, even by one heading and from far away" {
  expect pick(span(10, 3, :amble) + span(200, 4, :hurry), present: 11) == "201.hurry"
}

test "ties go to the smallest turn, then the slower pace, then the lower heading" {
  expect pick(span(19, 3, :amble) + span(349, 3, :hurry)) == "350.hurry"
  expect pick(span(9, 3, :hurry) + span(349, 3)) == "350.walk"
  expect pick(span(349, 3) + span(9, 3)) == "10.walk"
}

test "if every heading at a pace is good, the walker needn't turn" {
  expect pick(span(0, 360, :hurry) + span(1, 359), present: 77) == "77.hurry"
}

// This finds each run from its first heading, as the rule is worded.
fn plain_pick(aims: [Aim], present: Heading) -> Aim? {
  var middles = List<(Int, Aim)>()
  for pace in Pace.all {
    for first in 0..360 {
      if aims.has(Aim { heading: (first + 359) % 360, pace }) { continue }

      var width = 0
      while aims.has(Aim { heading: (first + width) % 360, pace }) { width += 1 }
      if width == 0 { continue }

      middles.push((width, Aim { heading: (first + (width - 1) / 2) % 360, pace }))
    }
  }

  widest = try middles.map(middle => middle.0).max()
  for turn in 0..=180 {
    for pace in [Pace.amble, Pace.walk, Pace.hurry] {
      for heading in [(present + turn) % 360, (present + 360 - turn) % 360].sorted() {
        if middles.has((widest, Aim { heading, pace })) { return Aim { heading, pace } }
      }
    }
  }

  none
}

// The runs are short and near north, so they often tie, touch and cross it.
type Offset = Int where -15 <= it <= 15
type Width = Int where 1 <= it <= 4
type Spans = List<(Offset, Width, Pace)> where it.size <= 12

test "the pick agrees with a plain reading of the rule" (spans: Spans, offset: Offset) {
  aims = spans.flat_map(((first, width, pace)) => span(first.floor_mod(360), width, pace))
  present = (offset + each(0, 180)).floor_mod(360)
  expect roomiest(aims, present) == plain_pick(aims, present)
}
