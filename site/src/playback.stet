// What's drawn on the street during a replay.
import ./figure { Figure }
import ./game
import ./pose
import ./replay
import ./route

pub view Layer() {
  live poses = List.filled_by(game.run.finish().size, who => pose.of(game.run, who, replay.time))

  // The party's trails are drawn last, so that they lie on top.
  for who in reverse 0..@poses.size { <Trail who={who} pose={@poses[who]}/> }
  <g class="people">
    for who, pose in @poses key who {
      <Figure person={game.person(who)} at={pose.at} heading={pose.heading} swing={pose.swing}/>
    }
  </g>
}

view Trail(who: Size, pose: pose.Pose) {
  live behind = route.polyline(route.corners(game.run, who, replay.tick))
  person = game.person(who)
  points = "{@behind} {pose.at.x},{pose.at.y}"

  if person.is_in_party {
    <polyline class="edging" points={points}/>
    <polyline class="trail {person.tint()}" points={points}/>
  } else {
    <polyline class="crowd-trail" points={points}/>
  }
}
