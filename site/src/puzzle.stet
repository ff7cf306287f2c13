// A puzzle is a street and a fixed crowd, and a plan is the player's answer to it.
import ./geometry { Point }
import ./run { Run }
import ./scene { Start }
import ./street { Street }
import ./walker { Aim, Walker }

// An aim for each of the player's walkers.
pub type Plan = List<Aim>

pub data Puzzle {
  title: Text,
  advice: Text,
  street: Street,
  green_ticks: Size,
  // The player's walkers, each with an aim from a plan that earns every star.
  party: List<Start>,
  crowd: List<Start>,
  // How many sidesteps the party takes in that plan.
  par: Size,
}

pub fn Puzzle.solution(self) -> Plan { @party.map(start => start.aim) }

// Before the player has touched them, everyone faces the middle of the crossing.
pub fn Puzzle.opening_plan(self) -> Plan {
  @party.map(start => Aim { heading: Point {}.minus(start.position).heading(), pace: :walk })
}

// The party has the lowest numbers, and the crowd follows.
pub fn Puzzle.starts(self, plan: Plan) -> List<Start> {
  require plan.size == @party.size

  // A plan sets the party's aims, and can't move anyone or change the crowd.
  claim result.size == @party.size + @crowd.size
  claim every who in 0..@party.size {
    result[who] == Start { position: @party[who].position, aim: plan[who] }
  }

  claim every at in 0..@crowd.size { result[@party.size + at] == @crowd[at] }

  List.filled_by(plan.size, who => Start { ..@party[who], aim: plan[who] }) + @crowd
}

pub fn Puzzle.run(self, plan: Plan) -> Run {
  require plan.size == @party.size

  // The party sets out from where the puzzle puts them, as the plan says, and the crowd as ever.
  spec first = result.scenes[0].walkers
  claim first.size == @party.size + @crowd.size
  claim every who in 0..@party.size {
    first[who] == Walker { position: @party[who].position, aim: plan[who] }
  }

  claim every at, start in @crowd {
    first[@party.size + at] == Walker { position: start.position, aim: start.aim }
  }

  // They walk this puzzle's street, for just as long as its light is green.
  claim result.scenes.size == @green_ticks + 1
  claim every tick in 0..@green_ticks {
    result.scenes[tick + 1] == result.scenes[tick].next(@street)
  }

  Run(@street, @starts(plan), @green_ticks)
}

pub type Star = everyone_home | nobody_stranded | within_par

// How a run turned out for the player.
pub data Verdict { home_count: Size, stranded: List<Size>, sidesteps: Size, stars: List<Star> }

pub fn Puzzle.judge(self, run: Run) -> Verdict {
  require @party.size <= run.finish().size
  spec are_all_home = every walker in run.finish()[..@party.size] { walker.is_inside() }
  claim result.home_count
    == run.finish()[..@party.size].count(walker => walker.status is :inside(_))
  claim result.stranded == run.stranded()

  // Every sidestep by any of the party counts, and none by a stranger.
  claim result.sidesteps == run.events().count(event => event.sidestep.who < @party.size)

  claim result.stars.has(:everyone_home) == are_all_home
  claim result.stars.has(:nobody_stranded) == (are_all_home and result.stranded.is_empty())
  claim result.stars.has(:within_par) == (are_all_home and result.sidesteps <= @par)

  // It's the size of the list that's saved, so no star may be in it twice.
  claim result.stars == Star.all.filter(star => result.stars.has(star))

  home_count = run.finish()[..@party.size].count(walker => walker.is_inside())
  stranded = run.stranded()
  sidesteps = run.events().count(event => event.sidestep.who < @party.size)

  var stars = List<Star>()
  if home_count == @party.size {
    stars.push(:everyone_home)
    if stranded.is_empty() { stars.push(:nobody_stranded) }
    if sidesteps <= @par { stars.push(:within_par) }
  }

  Verdict { home_count, stranded, sidesteps, stars }
}
