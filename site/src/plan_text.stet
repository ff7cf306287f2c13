// A plan as a short text, such as "70.walk-315.hurry", for saving and for links.
import ./geometry { Heading }
import ./puzzle { Plan }
import ./walker { Aim, Pace }

pub fn write(plan: Plan) -> Text { plan.map(aim => "{aim.heading}.{aim.pace.name}").join("-") }

// This is none unless the text is a plan for just this many walkers.
pub fn parse(text: Str, party_size: Size) -> Plan? {
  claim if result is some(plan) { plan.size == party_size }

  var plan = Plan()
  for part in text.split('-') { plan.push(try parse_aim(part)) }

  if plan.size == party_size { plan } else { none }
}

fn parse_aim(text: Str) -> Aim? {
  (degrees, some(pace)) = text.cut('.') else return none
  Aim { heading: try Heading.of(try degrees.to_int()), pace: try Pace.from_name(pace) }
}
