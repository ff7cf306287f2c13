// The player's go at one puzzle: their plan, whether it has been released, their locks and hint.
import ./hint { Hint, Question }
import ./puzzle { Plan, Puzzle }
import ./score
import ./walker { Aim }

pub type Round {
  pub readonly puzzle: Puzzle,
  pub readonly plan: Plan,
  pub readonly is_locked: List<Bool>,
  pub readonly is_released: Bool = false,
  pub readonly stars: Size = 0,
  // This is set while a hint is being worked out.
  pub readonly question: Question? = none,
  pub readonly hint: Hint? = none,
}
  claim @plan.size == @puzzle.party.size, @is_locked.size == @plan.size
  // A plan has no stars until it's released, and then just those that it earns.
  claim @stars == if @is_released { @puzzle.judge(@puzzle.run(@plan)).stars.size } else { 0 }
  // A plan can't change while its replay is shown.
  claim every method { identical(@puzzle, old @puzzle) }
  claim every method {
    if old @is_released { @plan == old @plan }
  }
  // For as long as a walker is locked, their heading and pace don't change.
  claim every method {
    every who in 0..@plan.size { not @is_locked[who] or @plan[who] == (old @plan)[who] }
  }
  // Only a whole plan can take a lock away unasked.
  claim every method except [toggle_lock, set_plan] { @is_locked == old @is_locked }
  // There's only one way to release it, and app.stet says who may use that.
  claim every method except [release] {
    if @is_released { old @is_released }
  }
  // A hint is for this puzzle, and differs from the plan only in the walkers that it aims.
  claim if @hint is some(hint) { hint.question.puzzle == @puzzle and hint.fits(@plan) }
  // A search is only ever for the plan on show, while it can be changed.
  claim if @question is some(question) {
    question.puzzle == @puzzle and question.plan == @plan and not @is_released and @hint is none
  }
  // A hint that has gone doesn't come back by itself.
  claim every method except [answer] { @hint is none or @hint == old @hint }

pub fn Round.new(take puzzle: Puzzle, take plan: Plan) -> Round {
  require plan.size == puzzle.party.size
  claim identical(result.puzzle, puzzle), result.plan == plan, not result.is_released
  claim result.question is none, result.hint is none
  claim not result.is_locked.has(true)

  is_locked = List.filled(plan.size, false)
  Round { puzzle, plan, is_locked }
}

// A lone walker has nobody else to be mistaken for.
pub fn Round.can_lock(self) -> Bool { @plan.size > 1 and not @is_released }

pub fn Round.toggle_lock(edit self, who: Size) {
  require who < @plan.size
  claim identical(self, Round { ..old self, is_locked: @is_locked })
  claim every at in 0..@plan.size {
    (@is_locked[at] != (old @is_locked)[at]) == (at == who and @plan.size >= 2 and not @is_released)
  }

  if @can_lock() { @is_locked[who] = not @is_locked[who] }
}

// This does nothing to a locked walker, or during a replay.
pub fn Round.set_aim(edit self, who: Size, aim: Aim) {
  require who < @plan.size
  claim if (old @is_locked)[who] { identical(self, old self) }
  claim if not @is_locked[who] and not @is_released { @plan[who] == aim }
  claim every other in 0..@plan.size { other == who or @plan[other] == (old @plan)[other] }

  if @is_locked[who] { return }

  var aimed = copy @plan
  aimed[who] = aim
  @set_plan(aimed)
}

// Brings back a whole plan, and unlocks those whom it changes. This does nothing during a replay.
pub fn Round.set_plan(edit self, take plan: Plan) {
  require plan.size == @plan.size
  claim @is_released == old @is_released
  claim if not @is_released { @plan == plan }
  claim every who in 0..plan.size {
    @is_locked[who] == ((old @is_locked)[who] and @plan[who] == (old @plan)[who])
  }

  claim @question == if @plan == old @plan { old @question } else { none }
  claim if old @hint is some(hint) {
    (@hint is not none)
      == every who in 0..plan.size { hint.aims(who) or @plan[who] == (old @plan)[who] }
  }

  if @is_released or plan == @plan { return }

  @question = none
  if @hint is some(hint) and not hint.fits(plan) { @hint = none }
  @is_locked = List.filled_by(plan.size, who => @is_locked[who] and plan[who] == @plan[who])
  @plan = plan
}

// This does nothing during a replay.
pub fn Round.ask(edit self, who: Size) {
  require who < @plan.size
  claim @plan == old @plan, @is_released == old @is_released
  claim if not @is_released { @question?.who == some(who) }

  if @is_released { return }

  @hint = none
  @question = Question { puzzle: @puzzle, plan: @plan, who }
}

// A hint is ignored unless it answers the question that's still open.
pub fn Round.answer(edit self, take hint: Hint) {
  claim @plan == old @plan, @is_released == old @is_released
  claim @hint == if old @question == some(hint.question) { some(hint) } else { old @hint }

  if @question != some(hint.question) { return }

  @question = none
  @hint = hint
}

// The locked walkers whose aims the hint would change.
pub fn Round.locked_against_hint(self) -> List<Size> {
  claim every who: Size {
    result.has(who)
      == (who < @plan.size
        and @is_locked[who]
        and @hint is some(hint)
        and hint.goal[who] != @plan[who])
  }

  hint = @hint else return []
  List
    .filled_by(@plan.size, who => Size(who))
    .filter(who => @is_locked[who] and hint.goal[who] != @plan[who])
}

// A part of a hint wouldn't keep its promise, so if a lock is in the way, none of it is followed.
pub fn Round.follow_hint(edit self) {
  spec is_free = (old self).locked_against_hint().is_empty()
  claim is_free or identical(self, old self)

  // However the plan has changed since the hint was given, it now keeps the promise.
  claim if is_free and not old @is_released and old @hint?.advice is some(:aim(_, promise)) {
    score.of(@puzzle, @plan) == promise
  }

  if @hint is some(hint) and @locked_against_hint().is_empty() { @set_plan(copy hint.goal) }
}

pub fn Round.release(edit self) {
  claim @is_released, @plan == old @plan, @hint == old @hint

  @stars = @puzzle.judge(@puzzle.run(@plan)).stars.size
  @is_released = true
  @question = none
}

pub fn Round.return_to_plan(edit self) {
  claim not @is_released, @plan == old @plan, @hint == old @hint

  @stars = 0
  @is_released = false
}
