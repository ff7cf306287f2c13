// What's drawn on the street during a replay.
import ./bubble { Bubble }
import ./figure { Figure }
import ./game
import ./gap { Gap }
import ./geometry { Point }
import ./pose
import ./remarks
import ./replay
import ./route
import ./run { Event }

pub view Layer() {
  live poses = List.filled_by(game.run.finish().size, who => pose.of(game.run, who, replay.time))
  live said = remarks.at(game.run, game.events, game.plan.size, replay.tick)
  live past = game.events.filter(event => event.tick <= replay.tick)

  // The party's trails are drawn last, so that they lie on top.
  for who in reverse 0..@poses.size { <Trail who={who} pose={@poses[who]}/> }
  for event in @past key (event.tick, event.sidestep.who) {
    <Turn
      event={event}
      other={@poses[event.sidestep.threat.other].at}
      mine={@poses[event.sidestep.who].at}
    />
  }
  <g class="people">
    for who, pose in @poses key who {
      <Figure person={game.person(who)} at={pose.at} heading={pose.heading} swing={pose.swing}/>
    }
  </g>

  // A remark would often lie just where the gap is.
  if replay.measured is some(miss) {
    <Gap miss={miss}/>
  } else {
    for remark in @said key remark.who { <Bubble remark={remark} at={@poses[remark.who].at}/> }
  }
}

// A sidestep leaves a dot on the trail. While it's fresh, a line joins the walker to its cause.
view Turn(event: Event, mine: Point, other: Point) {
  place = game.run.walker(event.tick, event.sidestep.who).position
  person = game.person(event.sidestep.who)

  <g class="turn {person.tint()}">
    if remarks.is_current(event, replay.tick) {
      <path class="glance" d="M {mine.x} {mine.y} L {other.x} {other.y}"/>
      <circle class="space" cx={mine.x} cy={mine.y} r="820"/>
    }
    <circle class="bend" cx={place.x} cy={place.y} r={if person.is_in_party { 220 } else { 110 }}/>
  </g>
}

view Trail(who: Size, pose: pose.Pose) {
  live behind = route.polyline(route.corners(game.run, who, replay.tick))
  person = game.person(who)

  // A trail ends at the mat, since the step into the doorway is no part of the walk.
  is_inside = game.run.walker(replay.tick, who).is_inside()
  points = if is_inside { @behind } else { "{@behind} {pose.at.x},{pose.at.y}" }

  if person.is_in_party {
    <polyline class="edging" points={points}/>
    <polyline class="trail {person.tint()}" points={points}/>
  } else {
    <polyline class="crowd-trail" points={points}/>
  }
}
