// The picture of the crossing.
import ./aiming
import ./game
import ./geometry { Point }
import ./scenery { half_view }
import ./street { Shop }

// The event counts pixels from the board's corner, and the board may be drawn at any size.
fn place_of(event: PointerEvent) -> Point {
  scale = F64(2 * half_view) / event.width
  Point {
    x: (event.x * scale).round().to_int_clamped() - half_view,
    y: (event.y * scale).round().to_int_clamped() - half_view,
  }
}

pub view Board() {
  <svg
    id="board"
    viewBox="{-half_view} {-half_view} {2 * half_view} {2 * half_view}"
    role="img"
    aria-label="The crossing, seen from above"
    on.pointerdown={if event.button == 0 { game.start_drag(event.id, place_of(event)) }}
    on.pointermove={if game.is_dragging(event.id) { game.move_drag(place_of(event)) }}
    on.pointerup={if game.is_dragging(event.id) { game.end_drag() }}
    on.pointercancel={if game.is_dragging(event.id) { game.cancel_drag() }}
  >
    <scenery.Ground/>
    for shop in Shop.all {
      <scenery.ShopFront shop={shop} is_open={game.puzzle.street.open_shops.has(shop)}/>
    }
    for at, planter in game.puzzle.street.planters key at { <scenery.Shrub planter={planter}/> }
    <aiming.Layer/>
  </svg>
}
