// The panel beside the board, which is for planning until the walkers are released.
import icons { Icon }
import ./address
import ./game
import ./log { Log }
import ./outcome
import ./planner { Planner }
import ./puzzles
import ./replay
import ./transport { Transport }

live is_over = game.is_released and replay.has_finished

live can_go_on =
  @is_over and game.verdict.stars.has(:everyone_home) and game.puzzle_index + 1 < puzzles.all.size

pub view Panel() {
  <div class="actions">
    <MainButton/>
    if @can_go_on {
      <button class="main primary" on.click={address.open(game.puzzle_index + 1)}>
        "Next crossing" <Icon name={icons.arrow_right}/>
      </button>
    }
    <button
      class="ghost icon"
      aria-label="Copy a link to this plan"
      data-tip="Copy a link to this plan"
      on.click={address.copy_link()}
    >
      <Icon name={icons.link}/>
    </button>
  </div>
  <p class="sr-only" role="status">
    if @is_over { {outcome.headline(game.verdict)} }
  </p>
  if game.is_released {
    <Transport/>
    if @is_over { <outcome.Outcome/> }
    <Log/>
  } else {
    <Planner/>
  }
}

// One button does both jobs, so it keeps the focus. A double click counts as one press.
view MainButton() {
  <button
    class="main"
    class.primary={not game.is_released}
    on.click={
      if event.click_count > 1 { return }
      if game.is_released { game.return_to_plan() } else { replay.release() }
    }
  >
    if game.is_released {
      <Icon name={icons.pencil}/>
      "Adjust the plan"
    } else {
      <Icon name={icons.footprints}/>
      "Release"
    }
  </button>
}
