// The player's go at one puzzle: their plan, whether it has been released, and their hint.
import ./hint { Hint, Question }
import ./puzzle { Plan, Puzzle }
import ./score

pub type Round {
  pub readonly puzzle: Puzzle,
  pub readonly plan: Plan,
  pub readonly is_released: Bool = false,
  pub readonly stars: Size = 0,
  // This is set while a hint is being worked out.
  pub readonly question: Question? = none,
  pub readonly hint: Hint? = none,
}
  claim @plan.size == @puzzle.party.size
  // A plan has no stars until it's released, and then just those that it earns.
  claim @stars == if @is_released { @puzzle.judge(@puzzle.run(@plan)).stars.size } else { 0 }
  // A plan can't change while its replay is shown.
  claim every method { identical(@puzzle, old @puzzle) }
  claim every method {
    if old @is_released { @plan == old @plan }
  }
  // There's only one way to release it, and app.stet says who may use that.
  claim every method except [release] {
    if @is_released { old @is_released }
  }
  // A hint is for this puzzle, and differs from the plan only in the walkers that it aims.
  claim if @hint is some(hint) { hint.question.puzzle == @puzzle and hint.fits(@plan) }
  // A search is only ever for the plan on show, while it can be changed.
  claim if @question is some(question) {
    question.puzzle == @puzzle and question.plan == @plan and not @is_released and @hint is none
  }
  // A hint that has gone doesn't come back by itself.
  claim every method except [answer] { @hint is none or @hint == old @hint }

pub fn Round.new(take puzzle: Puzzle, take plan: Plan) -> Round {
  require plan.size == puzzle.party.size
  claim identical(result.puzzle, puzzle), result.plan == plan, not result.is_released
  claim result.question is none, result.hint is none

  Round { puzzle, plan }
}

// This does nothing during a replay.
pub fn Round.set_plan(edit self, take plan: Plan) {
  require plan.size == @plan.size
  claim @is_released == old @is_released
  claim if not @is_released { @plan == plan }
  claim @question == if @plan == old @plan { old @question } else { none }
  claim if old @hint is some(hint) {
    (@hint is not none)
      == every who in 0..plan.size { hint.aims(who) or @plan[who] == (old @plan)[who] }
  }

  if @is_released or plan == @plan { return }

  @question = none
  if @hint is some(hint) and not hint.fits(plan) { @hint = none }
  @plan = plan
}

// This does nothing during a replay.
pub fn Round.ask(edit self, who: Size) {
  require who < @plan.size
  claim @plan == old @plan, @is_released == old @is_released
  claim if not @is_released { @question?.who == some(who) }

  if @is_released { return }

  @hint = none
  @question = Question { puzzle: @puzzle, plan: @plan, who }
}

// A hint is ignored unless it answers the question that's still open.
pub fn Round.answer(edit self, take hint: Hint) {
  claim @plan == old @plan, @is_released == old @is_released
  claim @hint == if old @question == some(hint.question) { some(hint) } else { old @hint }

  if @question != some(hint.question) { return }

  @question = none
  @hint = hint
}

pub fn Round.follow_hint(edit self) {
  // However the plan has changed since the hint was given, it now keeps the promise.
  claim if not old @is_released and old @hint?.advice is some(:aim(_, promise)) {
    score.of(@puzzle, @plan) == promise
  }

  if @hint is some(hint) { @set_plan(copy hint.goal) }
}

pub fn Round.release(edit self) {
  claim @is_released, @plan == old @plan, @hint == old @hint

  @stars = @puzzle.judge(@puzzle.run(@plan)).stars.size
  @is_released = true
  @question = none
}

pub fn Round.return_to_plan(edit self) {
  claim not @is_released, @plan == old @plan, @hint == old @hint

  @stars = 0
  @is_released = false
}
