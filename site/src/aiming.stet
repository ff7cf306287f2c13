// What's drawn on the street while the player makes a plan.
import ./figure { Figure }
import ./game

pub view Layer() {
  for who, _ in game.plan key who { <Arrow who={who}/> }
  for who, walker in game.run.scenes[0].walkers key who {
    <Figure person={game.person(who)} at={walker.position} heading={walker.aim.heading}/>
  }
}

view Arrow(who: Size) {
  origin = game.puzzle.party[who].position
  tip = game.arrow_tip(who)

  <g class="arrow {game.person(who).tint()}" class.selected={who == game.selected}>
    <circle class="halo" cx={origin.x} cy={origin.y} r="880"/>
    <path class="casing" d="M {origin.x} {origin.y} L {tip.x} {tip.y}"/>
    <path class="shaft" d="M {origin.x} {origin.y} L {tip.x} {tip.y}"/>
    <g class="grip" transform="translate({tip.x} {tip.y}) rotate({game.plan[who].heading})">
      <circle r="400"/>
      <path d="M -170 80 L 0 -110 L 170 80"/>
    </g>
  </g>
}
