// The best plan that's kept for the open crossing, and going back to it.
import ./drag
import ./game
import ./history { Version }
import ./saves
import ./win

// The plan is played again for its figures, so they're true and it wins. That's done only when it
// changes, and not at each save.
live saved_best = saves.saved_best_for(game.puzzle)
pub live offered = if @saved_best is some(plan) { win.of(game.puzzle, plan) } else { none }

// This saves the best plan even if it's already on show, as a link's.
pub fn bring_back() {
  drag.end_and_save()
  if @offered is some(best) and not game.is_released {
    history.step_and_save(Version { shown: best.plan, own: best.plan })
  }
}
