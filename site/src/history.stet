// Undo and Redo, and the plan that's saved as the player's own. Every Undo step is recorded here,
// by a function whose name says whether it saves. None of them ends or cancels a drag, so a caller
// does that first.
import extra/undo
import ./game
import ./puzzle { Plan }
import ./puzzles
import ./saves

// This is the plan that's saved. It's also the one on show, unless that came from a link.
pub var own_plan = puzzles.all[0].opening_plan()

// Undo and Redo bring back both, so that going back to a link's plan doesn't save it.
pub data Version { shown: Plan, own: Plan }
pub live version = Version { shown: game.plan, own: @own_plan }

var steps = undo.History<Version>.new()
pub live can_undo = @steps.can_undo()
pub live can_redo = @steps.can_redo()

pub fn start_over(own: Plan) {
  @steps.clear()
  @own_plan = own
}

// Goes to another version, as one step.
pub fn step_without_saving(to: Version) {
  claim never uses Storage.set

  if record_step(@version, to) { show(to) }
}

pub fn step_and_save(to: Version) {
  if record_step(@version, to) { show_and_save(to) }
}

// The aims that have changed since `before` are already on show, and become one step.
pub fn record_aims_and_save(before: Version) {
  if record_step(before, @version) { save_as_own(game.plan) }
}

pub fn undo_and_save() {
  var earlier = copy @version
  if not game.is_released and @steps.undo(edit earlier) { show_and_save(earlier) }
}

pub fn redo_and_save() {
  var later = copy @version
  if not game.is_released and @steps.redo(edit later) { show_and_save(later) }
}

// A change that changes nothing is no step, and this returns false for it.
fn record_step(from: Version, to: Version) -> Bool {
  if from == to { return false }

  @steps.record(from)
  true
}

fn show(version: Version) {
  game.show_plan(version.shown)
  @own_plan = version.own
}

fn show_and_save(version: Version) {
  game.show_plan(version.shown)
  save_as_own(version.own)
}

fn save_as_own(plan: Plan) {
  @own_plan = plan
  saves.keep_plan(game.puzzle, plan)
}
