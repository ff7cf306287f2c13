// A plan as a short text, such as "70.walk-315.hurry", for saving and for links.
import ./geometry { Heading }
import ./puzzle { Plan }
import ./walker { Aim, Pace }

pub fn write(plan: Plan) -> Text {
  claim if plan.size > 0 { parse(result, plan.size) == some(plan) }

  parts = plan.map(aim => write_aim(aim))
  proof splits_back(parts)
  parts.join("-")
}

fn write_aim(aim: Aim) -> Text {
  claim not result.has('-'), parse_aim(result) == some(aim)

  "{aim.heading}.{aim.pace.name}"
}

// This is none unless the text is a plan for just this many walkers.
pub fn parse(text: Str, party_size: Size) -> Plan? {
  spec parts = text.bytes.parts('-')
  claim if result is some(plan) { plan.size == party_size }
  claim (result is not none)
    == (parts.size == party_size and every part in parts { parse_aim(part) is not none })
  claim if result is some(plan) {
    every at in 0..party_size { parse_aim(parts[at]) == some(plan[at]) }
  }

  var plan = Plan()
  for part in text.split('-') { plan.push(try parse_aim(part)) }

  if plan.size == party_size { plan } else { none }
}

fn parse_aim(text: Str) -> Aim? {
  (degrees, some(pace)) = text.cut('.') else return none
  Aim { heading: try Heading.of(try degrees.to_int()), pace: try Pace.from_name(pace) }
}

proof fn splits_back(parts: [Text]) {
  require every part in parts { not part.has('-') }

  spec pieces = parts.join("-").bytes.parts('-')
  claim if parts.size > 0 {
    pieces.size == parts.size and every at in 0..parts.size { pieces[at] == parts[at].bytes }
  }

  if parts.size > 1 { splits_back(parts[..parts.size - 1]) }
}
