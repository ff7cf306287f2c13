// What to tell a player who asks about one walker, starting from the plan that they have.
import ./leeway
import ./puzzle { Plan, Puzzle }
import ./score { Score }
import ./walker { Aim, Pace }

pub type Advice = needless | try_other(who: Size) | aim(group: List<Size>, promise: Score)

// The player asks what the walker numbered `who` can do for this plan.
pub data Question { puzzle: Puzzle, plan: Plan, who: Size }
  where plan.size == puzzle.party.size and who < plan.size

// `goal` is the plan that was asked about, with new aims for any walkers that the advice aims.
pub type Hint {
  pub readonly question: Question,
  pub readonly advice: Advice,
  pub readonly goal: Plan,
}

pub fn Hint.aims(self, who: Size) -> Bool { @advice is :aim(group, _) and group.has(who) }

// A hint is still true of a plan in which only the walkers that it aims have changed.
pub fn Hint.fits(self, plan: Plan) -> Bool {
  require plan.size == @goal.size

  for who, aim in plan {
    if aim != @goal[who] and not @aims(who) { return false }
  }

  true
}

// This plays up to 1,080 plans for each of the party, so it can take seconds.
pub fn of(question: Question) -> Hint {
  Question { puzzle, plan, who } = question
  present = score.of(puzzle, plan)
  if present.is_perfect() { return Hint { question, advice: :needless, goal: plan } }

  if leeway.roomiest(best_aims(puzzle, plan, who), plan[who].heading) is some(aim) {
    goal = with_aim(plan, who, aim)
    return Hint { question, advice: :aim([who], score.of(puzzle, goal)), goal }
  }

  for other in 0..plan.size {
    if other != who and can_do_better(puzzle, plan, other) {
      return Hint { question, advice: :try_other(other), goal: plan }
    }
  }

  for group in groups_of(plan.size) {
    goal = with_solution(puzzle, plan, group)
    promise = score.of(puzzle, goal)
    if promise.beats(present) { return Hint { question, advice: :aim(group, promise), goal } }
  }

  panic("a puzzle's solution earns every star")
}

// The aims that give the very best result with the others left alone, if that's better than now.
fn best_aims(puzzle: Puzzle, plan: Plan, who: Size) -> List<Aim> {
  require plan.size == puzzle.party.size, who < plan.size

  var best = score.of(puzzle, plan), aims = List<Aim>()
  for aim in every_aim() {
    tried = score.of(puzzle, with_aim(plan, who, aim))
    if tried.beats(best) {
      best = tried
      aims = [aim]
    } else if tried == best and not aims.is_empty() {
      aims.push(aim)
    }
  }

  aims
}

fn can_do_better(puzzle: Puzzle, plan: Plan, who: Size) -> Bool {
  require plan.size == puzzle.party.size, who < plan.size

  present = score.of(puzzle, plan)
  every_aim().any(aim => score.of(puzzle, with_aim(plan, who, aim)).beats(present))
}

fn every_aim() -> List<Aim> {
  List.filled_by(360 * Pace.all.size, at => Aim { heading: at % 360, pace: Pace.all[at / 360] })
}

fn with_aim(plan: Plan, who: Size, aim: Aim) -> Plan {
  List.filled_by(plan.size, at => if at == who { aim } else { plan[at] })
}

fn with_solution(puzzle: Puzzle, plan: Plan, group: [Size]) -> Plan {
  List.filled_by(plan.size, at => if group.has(at) { puzzle.party[at].aim } else { plan[at] })
}

// Every choice of walkers, with the fewest first and then the lowest numbers.
fn groups_of(party_size: Size) -> List<List<Size>> {
  var groups: List<List<Size>> = [[]]
  for who in 0..party_size { groups += groups.map(group => group + [who]) }

  groups.sorted_by(group => (group.size, group))
}
