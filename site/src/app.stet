// The page's frame: the title, the choice of puzzle, the board and the panel beside it.
import widgets/toasts
import widgets/tooltips
import ./address
import ./best_plan
import ./board { Board }
import ./drag
import ./game
import ./help { HelpButton }
import ./hint_state
import ./history
import ./keys
import ./lock_notice { LockNotice }
import ./moves
import ./other_tabs
import ./panel { Panel }
import ./puzzle { Star }
import ./puzzles
import ./replay
import ./round
import ./saves

// The only way to release a plan also starts its replay from the top.
claim never uses round.Round.release except [replay.release]

// A whole plan can unlock a walker, so only these may set one. The first two never do unlock, and
// drag.stet says why an interrupted drag doesn't.
claim never uses round.Round.set_plan except [
  round.Round.set_aim, round.Round.follow_hint, moves.undo, moves.redo,
  best_plan.bring_back, other_tabs.follow, address.show_linked_plan, drag.cancel,
]

// An aim changes only where that becomes an Undo step and is saved, at once or as a drag ends.
claim never uses game.show_aim except [moves.aim_and_save, drag.start, drag.move_to]
claim never uses game.show_hinted_aims except [hint_state.follow_and_save]

// Picking, locking and opening a crossing end any drag first. A press that starts a drag may pick
// too, and so may a hint when there's no drag.
claim never uses game.set_picked except [moves.pick, drag.start, hint_state.ask]
claim never uses game.toggle_lock except [moves.toggle_lock]
claim never uses game.start_round except [moves.open_crossing]
claim never uses history.start_over except [moves.open_crossing]

// Nothing is saved but by these two, which go through the methods of Progress.
claim never uses Storage.set except [saves.keep_plan, saves.keep_win]

task arrive {
  saves.report_damage()
  address.arrive()
}

view Page() {
  <div class="page" on.keydown={keys.press(event)}>
    <header>
      <h1>"After You, " <em>"Please"</em></h1>
      <PuzzleChoice/>
      <HelpButton/>
    </header>
    <main>
      <section class="brief">
        <h2><small>"Crossing {game.puzzle_index + 1} "</small> {game.puzzle.title}</h2>
        <p>{game.puzzle.advice}</p>
      </section>
      <div class="stage"><Board/></div>
      <section class="panel" key={game.puzzle_index}><Panel/></section>
    </main>
    <toasts.ToastList/>
    <LockNotice/>
    <tooltips.Tooltips/>
  </div>
}

view PuzzleChoice() {
  <nav aria-label="Crossings">
    for index, puzzle in puzzles.all key index {
      stars = saves.stars_of(puzzle)
      <button
        class="plain"
        aria-label="Crossing {index + 1}"
        data-tip="{puzzle.title}: {stars} of {Star.all.size} stars"
        aria-current={if index == game.puzzle_index { "true" }}
        on.click={address.open(index)}
      >
        "{index + 1}"
        <span class="rating" aria-hidden="true">
          for star in 0..Star.all.size { <span class.won={star < stars}>"★"</span> }
        </span>
      </button>
    }
  </nav>
}
