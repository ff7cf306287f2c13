// The panel beside the board, which is for planning until the walkers are released.
import icons { Icon }
import ./game
import ./log { Log }
import ./planner { Planner }
import ./replay
import ./transport { Transport }

pub view Panel() {
  <div class="actions"><MainButton/></div>
  if game.is_released {
    <Transport/>
    <Log/>
  } else {
    <Planner/>
  }
}

// One button does both jobs, so it keeps the focus. A double click counts as one press.
view MainButton() {
  <button
    class="main"
    class.primary={not game.is_released}
    on.click={
      if event.click_count > 1 { return }
      if game.is_released { game.return_to_plan() } else { replay.release() }
    }
  >
    if game.is_released {
      <Icon name={icons.pencil}/>
      "Adjust the plan"
    } else {
      <Icon name={icons.footprints}/>
      "Release"
    }
  </button>
}
