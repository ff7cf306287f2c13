// A plan that another tab saves is shown here too, so that the next change builds on it.
// Nothing calls this. Its task starts with the page, since app.stet imports the file.
import ./drag
import ./game
import ./history { Version }
import ./saves

live saved_plan = saves.plan_for(game.puzzle)

// It's an Undo step, since the plan that it replaces may now be nowhere else. A drag is canceled,
// since ending it would save over the other tab's plan.
pub task follow {
  run while not game.is_released
  restart on @saved_plan

  if @saved_plan == history.own_plan { return }

  drag.cancel()
  history.step_without_saving(Version { shown: @saved_plan, own: @saved_plan })
}
