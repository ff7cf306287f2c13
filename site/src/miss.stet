// How near a walker who isn't home came to a shop that they could have had.
import ./geometry { Point }
import ./run { Run }
import ./street { Shop, Street, mat_radius }

// A gap is told in tenths of a meter, and only up to three meters.
const tenth = 100
const most_tenths = 30

pub data Miss { who: Size, shop: Shop, tick: Size, tenths: Int }

pub fn of(street: Street, run: Run, who: Size) -> Miss? {
  require who < run.finish().size

  if run.finish()[who].is_inside() { return none }

  (tick, shop) = try nearest_approach(street, run, who)
  Miss { who, shop, tick, tenths: try tenths_between(run.walker(tick, who).position, shop) }
}

// Every mat is the same size, so the nearest door has the nearest mat.
fn nearest_approach(street: Street, run: Run, who: Size) -> (Size, Shop)? {
  require who < run.finish().size

  var approaches = List<(Size, Shop)>()
  for shop in street.open_shops {
    if run.scenes[run.last_tick()].occupant(shop) is not none { continue }
    for tick in 0..=run.last_tick() { approaches.push((tick, shop)) }
  }

  approaches.min_by(
    ((tick, shop)) => (squared_reach(run.walker(tick, who).position, shop), tick, shop.title)
  )
}

// The gap is rounded up exactly, with no square root that would round it down first.
fn tenths_between(point: Point, shop: Shop) -> Int? {
  for tenths in 1..=most_tenths {
    reach = mat_radius + tenths * tenth
    if squared_reach(point, shop) <= reach * reach { return tenths }
  }

  none
}

fn squared_reach(point: Point, shop: Shop) -> Int {
  gap = shop.door().minus(point)
  gap.dot(gap)
}
