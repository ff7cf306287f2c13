// One whole green light, worked out in advance so that the page can replay any moment of it.
import ./scene { Scene, Sidestep, Start, follows }
import ./street { Street, is_in_road }
import ./walker { Walker }

// A sidestep, and the tick at which it was taken.
pub data Event { tick: Size, sidestep: Sidestep }

spec fn is_before(a: Event, b: Event) -> Bool {
  a.tick < b.tick or (a.tick == b.tick and a.sidestep.who < b.sidestep.who)
}

// Whether either of the two is among the first `count` walkers.
pub fn Event.involves(self, count: Size) -> Bool {
  claim result == (@sidestep.who < count or @sidestep.threat.other < count)

  min(@sidestep.who, @sidestep.threat.other) < count
}

// There's a scene for the start, and one more for each tick of the light.
pub type Run { pub readonly scenes: List<Scene> }
  claim @scenes.size > 0
  claim every scene in @scenes { scene.walkers.size == @scenes[0].walkers.size }
  // Every walker keeps to the rules at every tick.
  claim every tick in 1..@scenes.size {
    every who in 0..@scenes[0].walkers.size {
      follows(@scenes[tick - 1], who, @scenes[tick].walkers[who])
    }
  }

pub fn Run.new(street: Street, starts: [Start], green_ticks: Size) -> Run {
  claim result.scenes.size == green_ticks + 1
  claim result.scenes[0] == Scene(starts)
  claim every tick in 0..green_ticks { result.scenes[tick + 1] == result.scenes[tick].next(street) }

  var scenes: List<Scene> = [Scene(starts)]
  for tick in 0..green_ticks { scenes.push(scenes[tick].next(street)) }

  Run { scenes }
}

pub fn Run.last_tick(self) -> Size {
  claim result + 1 == @scenes.size

  @scenes.size - 1
}

pub fn Run.walker(self, tick: Size, who: Size) -> read Walker { @scenes[tick].walkers[who] }

// Everyone as they are when the light changes.
pub fn Run.finish(self) -> [Walker] {
  claim @scenes.last()?.walkers == some(result)

  @scenes[@last_tick()].walkers
}

// The tick at which a walker stopped or went in, or the last one if they never did.
pub fn Run.halt_of(self, who: Size) -> Size {
  require who < @finish().size
  claim result <= @last_tick()
  claim every tick in 0..result { @scenes[tick].walkers[who].is_walking() }
  claim result == @last_tick() or not @scenes[result].walkers[who].is_walking()

  // From then on, nothing about them changes.
  claim every tick in result..@scenes.size { @scenes[tick].walkers[who] == @finish()[who] }

  halt = @scenes.find_where(scene => not scene.walkers[who].is_walking()) else return @last_tick()
  proof stays_put(self, who, halt, @last_tick())
  halt
}

// Whoever has stopped or gone in is the same at every later tick.
pub proof fn stays_put(run: Run, who: Size, halt: Size, until: Size) {
  require halt <= until < run.scenes.size, who < run.scenes[0].walkers.size
  require not run.scenes[halt].walkers[who].is_walking()
  claim every tick in halt..=until {
    run.scenes[tick].walkers[who] == run.scenes[halt].walkers[who]
  }

  if until > halt { stays_put(run, who, halt, until - 1) }
}

// Who gave way to whom, in order of time and then of number.
pub fn Run.events(self) -> List<Event> {
  // Nothing is made up.
  claim every event in result {
    event.tick < @last_tick()
      and event.sidestep.who < @finish().size
      and @scenes[event.tick].sidestep_of(event.sidestep.who) == some(event.sidestep)
  }

  // Nothing is left out.
  claim every tick in 0..@last_tick() {
    every who in 0..@finish().size {
      if @scenes[tick].sidestep_of(who) is some(sidestep) { result.has(Event { tick, sidestep }) }
    }
  }

  // Each comes after the one before, so none is listed twice.
  claim every later in 0..result.size {
    every earlier in 0..later { is_before(result[earlier], result[later]) }
  }

  var events = List<Event>()
  for tick in 0..@last_tick() {
    for who in 0..@finish().size {
      invariant every event in events {
        event.tick < tick or (event.tick == tick and event.sidestep.who < who)
      }

      if @scenes[tick].sidestep_of(who) is some(sidestep) { events.push(Event { tick, sidestep }) }
    }
  }

  events
}

// The numbers of all who are in the road when the light changes, in order.
pub fn Run.stranded(self) -> List<Size> {
  claim every who in 0..@finish().size { result.has(who) == is_in_road(@finish()[who].position) }
  claim every who in result { who < @finish().size }
  claim every at in 1..result.size { result[at - 1] < result[at] }

  var stranded = List<Size>()
  for who, walker in @finish() {
    if is_in_road(walker.position) { stranded.push(who) }
  }

  stranded
}
