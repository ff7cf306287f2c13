// A plan's result: how many of the party get home, and its stars.
import ./puzzle { Plan, Puzzle, Star }
import ./run { Run, stays_put }
import ./scene { Scene }

pub data Score { home_count: Size, stars: Size }

pub fn of(puzzle: Puzzle, plan: Plan) -> Score {
  require plan.size == puzzle.party.size

  claim if puzzle.run(plan) returns run and puzzle.judge(run) returns verdict {
    result.home_count == verdict.home_count and result.stars == verdict.stars.size
  }

  // A hint scores thousands of plans. Most of them lose, and those needn't be judged.
  home_count = count_home(puzzle, plan)
  if home_count < plan.size { return Score { home_count, stars: 0 } }

  Score { home_count, stars: puzzle.judge(puzzle.run(plan)).stars.size }
}

// This plays only until the last of the party has stopped.
fn count_home(puzzle: Puzzle, plan: Plan) -> Size {
  require plan.size == puzzle.party.size

  claim if puzzle.run(plan) returns run {
    result == run.finish()[..plan.size].count(walker => walker.status is :inside(_))
  }

  var scene = Scene(puzzle.starts(plan))
  for tick in 0..puzzle.green_ticks {
    invariant if puzzle.run(plan) returns run { scene == run.scenes[tick] }

    if not scene.walkers[..plan.size].any(walker => walker.is_walking()) {
      proof if puzzle.run(plan) returns run { party_stays_put(run, plan.size, tick) }
      break
    }

    scene = scene.next(puzzle.street)
  }

  scene.walkers[..plan.size].count(walker => walker.is_inside())
}

proof fn party_stays_put(run: Run, party_size: Size, tick: Size) {
  require tick < run.scenes.size, party_size <= run.scenes[0].walkers.size
  require every who in 0..party_size { not run.scenes[tick].walkers[who].is_walking() }
  claim run.scenes[tick].walkers[..party_size] == run.finish()[..party_size]

  prove every who in 0..party_size { run.scenes[tick].walkers[who] == run.finish()[who] } by {
    stays_put(run, who, tick, run.last_tick())
  }
}

pub fn Score.beats(self, other: Score) -> Bool {
  claim result == ((@home_count, @stars) > (other.home_count, other.stars))

  @home_count > other.home_count or (@home_count == other.home_count and @stars > other.stars)
}

pub fn Score.is_perfect(self) -> Bool { @stars == Star.all.size }
