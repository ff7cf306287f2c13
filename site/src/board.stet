// The picture of the crossing.
import ./figure { Figure }
import ./game
import ./scenery { half_view }
import ./street { Shop }

pub view Board() {
  <svg
    id="board"
    viewBox="{-half_view} {-half_view} {2 * half_view} {2 * half_view}"
    role="img"
    aria-label="The crossing, seen from above"
  >
    <scenery.Ground/>
    for shop in Shop.all {
      <scenery.ShopFront shop={shop} is_open={game.puzzle.street.open_shops.has(shop)}/>
    }
    for at, planter in game.puzzle.street.planters key at { <scenery.Shrub planter={planter}/> }
    for who, walker in game.run.scenes[0].walkers key who {
      <Figure person={game.person(who)} at={walker.position} heading={walker.aim.heading}/>
    }
  </svg>
}
