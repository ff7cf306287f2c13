// What people say as they cross.
import ./run { Event, Run }
import ./street { is_in_road }
import ./walker { Status }

// How long a sidestep is pointed out, and how long a remark hangs in the air.
pub const lingering_ticks = 14

pub data Remark { who: Size, words: Text, is_below: Bool = false, is_alarmed: Bool = false }

// How far down the street's picture a remark is from its speaker.
pub fn Remark.offset(self) -> Int {
  if @is_below { 1300 } else { -1300 }
}

pub fn is_current(event: Event, tick: Size) -> Bool {
  event.tick <= tick < event.tick + lingering_ticks
}

// Strangers pass each other in silence, so that the player's own meetings stand out.
pub fn at(run: Run, events: [Event], party_size: Size, tick: Size) -> List<Remark> {
  heard = events.filter(event => is_current(event, tick) and event.involves(party_size))
  var said = List<Remark>()
  for who in 0..run.finish().size {
    remark = remark_of(run, heard, who, who < party_size, tick) else continue
    if remark.is_alarmed or not said.any(other => would_overlap(run, tick, remark, other)) {
      said.push(remark)
    }
  }

  said
}

fn would_overlap(run: Run, tick: Size, a: Remark, b: Remark) -> Bool {
  gap = run.walker(tick, a.who).position.minus(run.walker(tick, b.who).position)
  gap.x.abs() < 4000 and (gap.y + a.offset() - b.offset()).abs() < 800
}

fn remark_of(run: Run, heard: [Event], who: Size, is_in_party: Bool, tick: Size) -> Remark? {
  walker = run.walker(tick, who)
  if tick == run.last_tick() {
    if not is_in_road(walker.position) { return none }
    return Remark { who, words: "Stranded!", is_alarmed: true }
  }

  if is_in_party and not walker.is_walking() and tick < run.halt_of(who) + lingering_ticks {
    return Remark { who, words: on_halting(walker.status) }
  }

  event = try heard.last_where(event => event.sidestep.who == who)
  other = event.sidestep.threat.other
  is_reply = other < who
    and heard.any(first => first.sidestep.who == other and first.sidestep.threat.other == who)

  // The two bubbles go on the far sides of the pair, as they'll be halfway through the remark.
  midway = min(event.tick + lingering_ticks / 2, run.last_tick())
  is_below = run.walker(midway, who).position.y > run.walker(midway, other).position.y
  Remark { who, words: if is_reply { "No, after you!" } else { "After you!" }, is_below }
}

table on_halting(status: Status) -> Str {
  :inside(_)               => "Made it!"
  :stopped(:planter)       => "Oh. A planter."
  :stopped(:taken_door(_)) => "Oh. It's full."
  else                     => "Now what?"
}
