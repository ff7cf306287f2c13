// What's drawn on the street while the player makes a plan.
import ./drag
import ./figure { Figure }
import ./forecast { Forecast }
import ./game
import ./geometry { Heading }
import ./hint { fan_round }
import ./hint_state
import ./route
import ./run { Event }
import ./walker { ticks_per_second }

const fan_radius = 9000
const padlock_distance = 1000

pub view Layer() {
  for who in 0..game.plan.size {
    if hint_state.shown is some(hint) and hint.aims(who) {
      <Fan who={who} heading={hint.goal[who].heading}/>
    }
  }
  for who in 0..game.puzzle.crowd.size { <CrowdRoute who={who}/> }
  for who, trail in game.last_trails key who {
    <polyline class="last-trail {game.person(who).tint()}" points={route.polyline(trail)}/>
  }
  for who, forecast in game.forecasts key who { <ForecastRoute who={who} forecast={forecast}/> }
  for who, _ in game.plan key who { <Arrow who={who}/> }
  <g class="people">
    for who, walker in game.run.scenes[0].walkers key who {
      <Figure person={game.person(who)} at={walker.position} heading={walker.aim.heading}/>
    }
  </g>
  for who in 0..game.plan.size {
    if game.is_locked(who) { <Padlock who={who}/> }
  }
}

// It's at the walker's back, where it hides neither their number nor their arrow.
view Padlock(who: Size) {
  at = game.puzzle.party[who].position.minus(
    geometry.along(game.plan[who].heading, padlock_distance)
  )

  <g class="padlock {game.person(who).tint()}" transform="translate({at.x} {at.y})">
    <circle r="560"/>
    <path d="M -160 -60 v -110 a 160 160 0 0 1 320 0 v 110"/>
    <rect x="-280" y="-80" width="560" height="400" rx="70"/>
  </g>
}

view Fan(who: Size, heading: Heading) {
  fan = fan_round(heading)
  origin = game.puzzle.party[who].position
  from = origin.plus(geometry.along(fan.from, fan_radius))
  to = origin.plus(geometry.along(fan.to, fan_radius))

  <path
    class="fan {game.person(who).tint()}"
    d="M {origin.x} {origin.y} L {from.x} {from.y} A {fan_radius} {fan_radius} 0 0 1 {to.x} {to.y} Z"
  />
}

// The dots are a second apart, so they show the stranger's pace too.
view CrowdRoute(who: Size) {
  run = game.crowd_alone
  start = game.puzzle.crowd[who]
  points = route.polyline(route.corners(run, who, run.last_tick()))

  <g class="crowd-route">
    <polyline points={points}/>
    <polyline
      class="dots"
      points={points}
      stroke-dasharray="0 {start.aim.pace.stride * ticks_per_second}"
    />
    <path
      d="M -220 -780 l 220 -260 l 220 260"
      transform="translate({start.position.x} {start.position.y}) rotate({start.aim.heading})"
    />
  </g>
}

view ForecastRoute(who: Size, forecast: Forecast) {
  points = route.polyline(forecast.path)
  end = forecast.path[forecast.path.size - 1]

  <g class="forecast {game.person(who).tint()}" class.picked={who == game.picked}>
    if forecast.meeting is some(event) { <Meeting event={event}/> }
    <polyline class="edging" points={points}/>
    <polyline class="dashes" points={points}/>
    <g transform="translate({end.x} {end.y})">
      if forecast.status is :stopped(_) {
        <path class="dead-end" d="M -220 -220 l 440 440 m 0 -440 l -440 440"/>
      } else {
        <path
          class="onward"
          d="M 0 -380 l 300 560 h -600 Z"
          transform="rotate({forecast.heading})"
        />
      }
    </g>
  </g>
}

// The other person is shown faintly, where they'll be when the walker gives way to them.
view Meeting(event: Event) {
  other = event.sidestep.threat.other
  mine = game.run.walker(event.tick, event.sidestep.who)
  theirs = game.run.walker(event.tick, other)

  <g class="meeting">
    <path d="M {mine.position.x} {mine.position.y} L {theirs.position.x} {theirs.position.y}"/>
    <circle cx={mine.position.x} cy={mine.position.y} r="330"/>
    <Figure person={game.person(other)} at={theirs.position} heading={theirs.aim.heading}/>
  </g>
}

view Arrow(who: Size) {
  origin = game.puzzle.party[who].position
  tip = drag.arrow_tip(who)

  <g class="arrow {game.person(who).tint()}" class.picked={who == game.picked}>
    <circle class="halo" cx={origin.x} cy={origin.y} r="880"/>
    <path class="casing" d="M {origin.x} {origin.y} L {tip.x} {tip.y}"/>
    <path class="shaft" d="M {origin.x} {origin.y} L {tip.x} {tip.y}"/>
    <g class="grip" transform="translate({tip.x} {tip.y}) rotate({game.plan[who].heading})">
      <circle r="400"/>
      <path d="M -170 80 L 0 -110 L 170 80"/>
    </g>
  </g>
}
