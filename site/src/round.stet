// The player's go at one puzzle: their plan, whether it has been released, and their hint.
import ./hint { Hint, Question }
import ./puzzle { Plan, Puzzle }

pub type Round {
  pub readonly puzzle: Puzzle,
  pub readonly plan: Plan,
  pub readonly is_released: Bool = false,
  pub readonly stars: Size = 0,
  // This is set while a hint is being worked out.
  pub readonly question: Question? = none,
  pub readonly hint: Hint? = none,
}
  claim @plan.size == @puzzle.party.size
  // A plan has no stars until it's released, and then just those that it earns.
  claim @stars == if @is_released { @puzzle.judge(@puzzle.run(@plan)).stars.size } else { 0 }
  // A plan can't change while its replay is shown.
  claim every method { identical(@puzzle, old @puzzle) }
  claim every method {
    if old @is_released { @plan == old @plan }
  }
  // There's only one way to release it, and app.stet says who may use that.
  claim every method except [release] {
    if @is_released { old @is_released }
  }

pub fn Round.new(take puzzle: Puzzle, take plan: Plan) -> Round {
  require plan.size == puzzle.party.size
  claim identical(result.puzzle, puzzle), result.plan == plan, not result.is_released

  Round { puzzle, plan }
}

// This does nothing during a replay.
pub fn Round.set_plan(edit self, take plan: Plan) {
  require plan.size == @plan.size
  claim @is_released == old @is_released
  claim if not @is_released { @plan == plan }

  if @is_released or plan == @plan { return }

  @question = none
  if @hint is some(hint) and not hint.fits(plan) { @hint = none }
  @plan = plan
}

// This does nothing during a replay.
pub fn Round.ask(edit self, who: Size) {
  require who < @plan.size

  if @is_released { return }

  @hint = none
  @question = Question { puzzle: @puzzle, plan: @plan, who }
}

// A hint is ignored unless it answers the question that's still open.
pub fn Round.answer(edit self, take hint: Hint) {
  if @question != some(hint.question) { return }

  @question = none
  @hint = hint
}

pub fn Round.follow_hint(edit self) {
  if @hint is some(hint) { @set_plan(copy hint.goal) }
}

pub fn Round.release(edit self) {
  claim @is_released, @plan == old @plan

  @stars = @puzzle.judge(@puzzle.run(@plan)).stars.size
  @is_released = true
  @question = none
}

pub fn Round.return_to_plan(edit self) {
  claim not @is_released, @plan == old @plan

  @stars = 0
  @is_released = false
}
