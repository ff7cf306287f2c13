// Which of several equally good aims to hint at: the one with the most room for error.
import ./geometry { Heading }
import ./walker { Aim }

// This is the middle of the widest run of headings at one pace. Ties go to the smallest turn from
// the present heading, then the slower pace, then the lower heading.
pub fn roomiest(aims: [Aim], present: Heading) -> Aim? {
  claim if result is some(aim) { aims.has(aim) } else { aims.is_empty() }

  good = Set.of(aims)
  aims.min_by(aim => {
    (behind, ahead) = (room(good, aim, -1), room(good, aim, 1))
    is_middle = ahead == behind or ahead == behind + 1
    turn = (aim.heading - present).abs()
    (-(behind + ahead), not is_middle, min(turn, 360 - turn), aim.pace.stride, aim.heading)
  })
}

// How many degrees an aim can turn this way and stay good. A run that goes right round has as much
// room each way from anywhere, so all of its headings are middles.
fn room(good: Set<Aim>, aim: Aim, direction: Int) -> Int {
  for degrees in 1..360 {
    if not good.has(Aim { ..aim, heading: geometry.turned(aim.heading, direction * degrees) }) {
      return degrees - 1
    }
  }

  359
}
