// What the player's buttons, fields and keys do while they plan. A move first ends any drag, which
// keeps its aim.
import ./drag
import ./game
import ./geometry { Heading }
import ./history
import ./lock_notice
import ./puzzles
import ./saves
import ./walker { Aim, Pace }

pub fn open_crossing(index: Size) {
  drag.end_and_save()
  own = saves.plan_for(puzzles.all[index])
  history.start_over(own)
  game.start_round(index, own)
}

pub fn pick(who: Size) {
  drag.end_and_save()
  game.set_picked(who)
}

// Picking the walker ends any drag first, so an interrupted one can't move them once they're
// locked.
pub fn toggle_lock(who: Size) {
  pick(who)
  game.toggle_lock(who)
}

pub fn undo() {
  drag.end_and_save()
  history.undo_and_save()
}

pub fn redo() {
  drag.end_and_save()
  history.redo_and_save()
}

pub fn set_heading(who: Size, heading: Heading) {
  aim_and_save(who, Aim { ..game.plan[who], heading })
}

pub fn turn(who: Size, degrees: Int) {
  set_heading(who, geometry.turned(game.plan[who].heading, degrees))
}

pub fn set_pace(who: Size, pace: Pace) { aim_and_save(who, Aim { ..game.plan[who], pace }) }

// Goes to a faster or slower pace. If there is none, it's no move and a drag goes on, but a locked
// walker still gets the notice.
pub fn shift_pace(who: Size, steps: Int) {
  match Pace.all.get(Int(game.plan[who].pace) + steps) {
    some(pace) => set_pace(who, pace)
    none => lock_notice.show_if_locked(who)
  }
}

pub fn aim_and_save(who: Size, aim: Aim) {
  pick(who)
  before = history.version
  aim_without_saving(who, aim)
  history.record_aims_and_save(before)
}

// This is only part of a move, or of a drag, so it's no Undo step and ends no drag.
pub fn aim_without_saving(who: Size, aim: Aim) {
  game.show_aim(who, aim)
  lock_notice.show_if_locked(who)
}
