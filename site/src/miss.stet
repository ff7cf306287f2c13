// How near a walker who isn't home came to a shop that they could have had.
import ./geometry { Point, squared_distance }
import ./run { Run }
import ./street { Shop, Street, mat_radius }

// A gap is told in tenths of a meter, and only up to three meters.
const tenth = 100
const most_tenths = 30

pub data Miss { who: Size, shop: Shop, tick: Size, tenths: Int }

spec fn is_free(street: Street, run: Run, shop: Shop) -> Bool {
  street.open_shops.has(shop) and every walker in run.finish() { walker.status != :inside(shop) }
}

spec fn squared_to_door(run: Run, who: Size, tick: Size, shop: Shop) -> Int {
  squared_distance(run.scenes[tick].walkers[who].position, Point { x: shop.x, y: shop.y })
}

// Whether someone at this squared distance from a door is at most `gap` millimeters from its mat.
spec fn mat_gap_is_at_most(squared: Int, gap: Int) -> Bool {
  squared <= (mat_radius + gap) * (mat_radius + gap)
}

pub fn of(street: Street, run: Run, who: Size) -> Miss? {
  require who < run.finish().size

  // There's a miss just if they aren't home, and came within three meters of an empty shop's mat.
  spec came_near = any shop: Shop {
    is_free(street, run, shop) and any tick in 0..run.scenes.size {
      mat_gap_is_at_most(squared_to_door(run, who, tick, shop), 3000)
    }
  }

  claim (result is not none) == (came_near and not run.finish()[who].is_inside())

  // The gap is never made out to be less than it was, or a whole tenth more.
  claim if result is some(miss) {
    squared = squared_to_door(run, who, miss.tick, miss.shop)
    miss.who == who
      and is_free(street, run, miss.shop)
      and 1 <= miss.tenths <= 30
      and mat_gap_is_at_most(squared, miss.tenths * 100)
      and (miss.tenths == 1 or not mat_gap_is_at_most(squared, miss.tenths * 100 - 100))
  }

  // They never came nearer to any empty shop. Ties go to the earlier tick, and then by name.
  claim if result is some(miss) {
    every shop: Shop {
      every tick in 0..run.scenes.size {
        not is_free(street, run, shop)
          or (squared_to_door(run, who, miss.tick, miss.shop), miss.tick, miss.shop.title)
            <= (squared_to_door(run, who, tick, shop), tick, shop.title)
      }
    }
  }

  if run.finish()[who].is_inside() { return none }

  (tick, shop) = try nearest_approach(street, run, who)
  Miss { who, shop, tick, tenths: try tenths_between(run.walker(tick, who).position, shop) }
}

// Every mat is the same size, so the nearest door has the nearest mat.
fn nearest_approach(street: Street, run: Run, who: Size) -> (Size, Shop)? {
  require who < run.finish().size
  claim if result is some((tick, shop)) { tick < run.scenes.size and is_free(street, run, shop) }
  claim every shop: Shop {
    every tick in 0..run.scenes.size {
      if is_free(street, run, shop) {
        result is some((best_tick, best_shop))
          and (squared_to_door(run, who, best_tick, best_shop), best_tick, best_shop.title)
            <= (squared_to_door(run, who, tick, shop), tick, shop.title)
      }
    }
  }

  var approaches = List<(Size, Shop)>()
  for at, shop in street.open_shops {
    invariant every seen in street.open_shops[..at] {
      every tick in 0..run.scenes.size {
        not is_free(street, run, seen) or approaches.has((tick, seen))
      }
    }

    if run.scenes[run.last_tick()].occupant(shop) is not none { continue }
    for tick in 0..=run.last_tick() {
      invariant every earlier in 0..tick { approaches.has((earlier, shop)) }

      approaches.push((tick, shop))
    }
  }

  approaches.min_by(
    ((tick, shop)) => (squared_reach(run.walker(tick, who).position, shop), tick, shop.title)
  )
}

// The gap is rounded up exactly, with no square root that would round it down first.
fn tenths_between(point: Point, shop: Shop) -> Int? {
  spec squared = squared_distance(point, Point { x: shop.x, y: shop.y })
  claim (result is not none) == mat_gap_is_at_most(squared, 3000)
  claim if result is some(tenths) {
    1 <= tenths <= 30
      and mat_gap_is_at_most(squared, tenths * 100)
      and (tenths == 1 or not mat_gap_is_at_most(squared, tenths * 100 - 100))
  }

  for tenths in 1..=most_tenths {
    reach = mat_radius + tenths * tenth
    if squared_reach(point, shop) <= reach * reach { return tenths }
  }

  none
}

fn squared_reach(point: Point, shop: Shop) -> Int {
  claim result == squared_distance(point, Point { x: shop.x, y: shop.y })

  gap = shop.door().minus(point)
  gap.dot(gap)
}
