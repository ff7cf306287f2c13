// The picture of the crossing.
import ./aiming
import ./drag
import ./game
import ./geometry { Point }
import ./planner
import ./playback
import ./replay
import ./scenery { half_view }
import ./signal { Signal }
import ./street { Shop }

// The event counts pixels from the board's corner, and the board may be drawn at any size.
fn place_of(event: PointerEvent) -> Point {
  scale = F64(2 * half_view) / event.width
  Point {
    x: (event.x * scale).round().to_int_clamped() - half_view,
    y: (event.y * scale).round().to_int_clamped() - half_view,
  }
}

// A finger takes the focus from a field only after a tap, and not at all in a drag. A heading
// that's being typed has to be entered before the press, since entering it picks its walker.
action press(pointer: Int, place: Point) {
  overlap if running

  if planner.leave_heading_field() { await next_draw() }
  drag.start(pointer, place)
}

fn is_taken(shop: Shop) -> Bool {
  game.is_released and game.run.scenes[replay.tick].occupant(shop) is not none
}

pub view Board() {
  <svg
    id="board"
    class.aiming={not game.is_released}
    viewBox="{-half_view} {-half_view} {2 * half_view} {2 * half_view}"
    role="img"
    aria-label="The crossing, seen from above"
    on.pointerdown={if event.button == 0 { press(event.id, place_of(event)) }}
    on.pointermove={if drag.is_held_by(event.id) { drag.move_to(place_of(event)) }}
    on.pointerup={if drag.is_held_by(event.id) { drag.end_and_save() }}
    on.pointercancel={if drag.is_held_by(event.id) { drag.cancel() }}
  >
    <scenery.Ground/>
    for shop in Shop.all {
      <scenery.ShopFront
        shop={shop}
        is_open={game.puzzle.street.open_shops.has(shop)}
        is_taken={is_taken(shop)}
      />
    }
    for at, planter in game.puzzle.street.planters key at { <scenery.Shrub planter={planter}/> }
    if game.is_released {
      <Signal is_green={not replay.is_at_end} ticks_left={game.puzzle.green_ticks - replay.tick}/>
      <playback.Layer/>
    } else {
      <Signal is_green={false} ticks_left={game.puzzle.green_ticks}/>
      <aiming.Layer/>
    }
  </svg>
}
