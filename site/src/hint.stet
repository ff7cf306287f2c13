// What to tell a player who asks about one walker, starting from the plan that they have.
import ./geometry { Heading }
import ./leeway
import ./puzzle { Plan, Puzzle }
import ./score { Score }
import ./walker { Aim, Pace }

pub type Advice = needless | try_other(who: Size) | aim(group: List<Size>, promise: Score)

// The player asks what the walker numbered `who` can do for this plan.
pub data Question { puzzle: Puzzle, plan: Plan, who: Size }
  where plan.size == puzzle.party.size and who < plan.size

// `goal` is the plan that was asked about, with new aims for any walkers that the advice aims.
pub type Hint {
  pub readonly question: Question,
  pub readonly advice: Advice,
  pub readonly goal: Plan,
}
  claim @goal.size == @question.plan.size
  claim every who in 0..@goal.size { @aims(who) or @goal[who] == @question.plan[who] }
  // A promise is just what the goal gives, and that's better than the plan that was asked about.
  claim if @advice is :aim(_, promise) {
    promise == score.of(@question.puzzle, @goal)
      and promise.beats(score.of(@question.puzzle, @question.plan))
  }

pub fn Hint.aims(self, who: Size) -> Bool { @advice is :aim(group, _) and group.has(who) }

// A hint is still true of a plan in which only the walkers that it aims have changed.
pub fn Hint.fits(self, plan: Plan) -> Bool {
  require plan.size == @goal.size
  claim result == every who in 0..plan.size { @aims(who) or plan[who] == @goal[who] }

  for who, aim in plan {
    if aim != @goal[who] and not @aims(who) { return false }
  }

  true
}

const fan_degrees = 20

// Until Show me is pressed, the player is told only the fan of headings that holds an aim.
pub data Fan { from: Heading, to: Heading }

pub fn fan_round(heading: Heading) -> Fan {
  from = heading - heading % fan_degrees
  Fan { from, to: geometry.turned(from, fan_degrees) }
}

// The result if one walker took this aim, and the others were left alone.
spec fn score_with(question: Question, who: Size, aim: Aim) -> Score {
  score.of(question.puzzle, with_aim(question.plan, who, aim))
}

spec fn has_better_aim(question: Question, who: Size) -> Bool {
  any aim: Aim {
    score_with(question, who, aim).beats(score.of(question.puzzle, question.plan))
  }
}

// This plays up to 1,080 plans for each of the party, so it can take seconds.
pub fn of(question: Question) -> Hint {
  spec now = score.of(question.puzzle, question.plan)
  claim result.question == question
  claim (result.advice == :needless) == (now.stars == 3)

  // A walker who can do better alone is given an aim that none of their others beats.
  claim if now.stars != 3 and has_better_aim(question, question.who) {
    result.advice is :aim(group, promise)
      and group == [question.who]
      and every aim: Aim { not score_with(question, question.who, aim).beats(promise) }
  }

  // Otherwise the player is sent to the first who can, and so never from one to another in a
  // circle.
  claim if result.advice is :try_other(other) {
    other < question.plan.size
      and has_better_aim(question, other)
      and every earlier in 0..other { not has_better_aim(question, earlier) }
  }

  // A group comes last, and takes its aims from the known solution.
  claim if result.advice is :aim(group, _) and not has_better_aim(question, question.who) {
    every member in 0..question.plan.size {
      not has_better_aim(question, member)
        and if group.has(member) { result.goal[member] == question.puzzle.party[member].aim }
    }
  }

  Question { puzzle, plan, who } = question
  present = score.of(puzzle, plan)
  if present.is_perfect() { return Hint { question, advice: :needless, goal: plan } }

  if leeway.roomiest(best_aims(question), plan[who].heading) is some(aim) {
    goal = with_aim(plan, who, aim)
    return Hint { question, advice: :aim([who], score.of(puzzle, goal)), goal }
  }

  for other in 0..plan.size {
    invariant every earlier in 0..other { not has_better_aim(question, earlier) }

    if other != who and can_do_better(question, other) {
      return Hint { question, advice: :try_other(other), goal: plan }
    }
  }

  for group in groups_of(plan.size) {
    goal = with_solution(puzzle, plan, group)
    promise = score.of(puzzle, goal)
    if promise.beats(present) { return Hint { question, advice: :aim(group, promise), goal } }
  }

  panic("a puzzle's solution earns every star")
}

// The aims that give the very best result with the others left alone, if that's better than now.
fn best_aims(question: Question) -> List<Aim> {
  claim result.is_empty() == not has_better_aim(question, question.who)
  claim every chosen in result {
    best = score_with(question, question.who, chosen)
    best.beats(score.of(question.puzzle, question.plan))
      and every aim: Aim { not score_with(question, question.who, aim).beats(best) }
  }

  Question { puzzle, plan, who } = question
  var best = score.of(puzzle, plan), aims = List<Aim>()
  spec present = best
  candidates = every_aim()
  for at, aim in candidates {
    invariant if aims.is_empty() { best == present } else { best.beats(present) }
    invariant every chosen in aims { score_with(question, who, chosen) == best }
    invariant every seen in candidates[..at] { not score_with(question, who, seen).beats(best) }

    tried = score.of(puzzle, with_aim(plan, who, aim))
    if tried.beats(best) {
      best = tried
      aims = [aim]
    } else if tried == best and not aims.is_empty() {
      aims.push(aim)
    }
  }

  aims
}

fn can_do_better(question: Question, who: Size) -> Bool {
  claim result == has_better_aim(question, who)

  present = score.of(question.puzzle, question.plan)
  every_aim()
    .any(aim => score.of(question.puzzle, with_aim(question.plan, who, aim)).beats(present))
}

fn every_aim() -> List<Aim> {
  claim every aim: Aim { result.has(aim) }

  aims =
    List.filled_by(360 * Pace.all.size, at => Aim { heading: at % 360, pace: Pace.all[at / 360] })
  prove every aim: Aim { aims[Int(aim.pace) * 360 + aim.heading] == aim }
  aims
}

fn with_aim(plan: Plan, who: Size, aim: Aim) -> Plan {
  claim result.size == plan.size
  claim every at in 0..plan.size {
    result[at] == if at == who { aim } else { plan[at] }
  }

  List.filled_by(plan.size, at => if at == who { aim } else { plan[at] })
}

fn with_solution(puzzle: Puzzle, plan: Plan, group: [Size]) -> Plan {
  List.filled_by(plan.size, at => if group.has(at) { puzzle.party[at].aim } else { plan[at] })
}

// Every choice of walkers, with the fewest first and then the lowest numbers.
fn groups_of(party_size: Size) -> List<List<Size>> {
  var groups: List<List<Size>> = [[]]
  for who in 0..party_size { groups += groups.map(group => group + [who]) }

  groups.sorted_by(group => (group.size, group))
}
