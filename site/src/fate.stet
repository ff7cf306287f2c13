// What became of one walker, as the outcome tells it.
import ./run { Run }
import ./street { Shop }

pub type Fate =
  | home(shop: Shop, tick: Size)
  | turned_away(shop: Shop, occupant: Size)
  | at_planter
  | at_edge
  | still_walking

pub fn of(run: Run, who: Size) -> Fate {
  require who < run.finish().size
  claim never panics

  spec status = run.finish()[who].status
  claim match result {
    // They're in that shop from that very tick, and were walking until then.
    :home(shop, tick) => tick <= run.last_tick() and every at, scene in run.scenes {
      scene.walkers[who].status == if at < tick { :walking } else { :inside(shop) }
    }
    :turned_away(shop, occupant) => status == :stopped(:taken_door(shop))
      and occupant < run.finish().size
      and run.finish()[occupant].status == :inside(shop)
    :at_planter => status == :stopped(:planter)
    :at_edge => status == :stopped(:edge)
    :still_walking => status == :walking
  }

  match run.finish()[who].status {
    :inside(shop) => :home(shop, run.halt_of(who))
    :stopped(:taken_door(shop)) =>
      :turned_away(shop, run.scenes[run.last_tick()].occupant(shop) else never)
    :stopped(:planter) => :at_planter
    :stopped(:edge) => :at_edge
    :walking => :still_walking
  }
}
