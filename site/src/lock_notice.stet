// The notice that says "Ada is locked." when the player tries to aim a locked walker. There's one
// at a time, and it goes after five seconds, with its lock, or at a release.
import widgets/toasts
import ./game

// The locked walker whom the player tried to aim, for as long as the notice says so.
var refused: Size? = none

// Opening a crossing clears the locks, and may leave no walker with that number.
live is_still_true =
  @refused is some(who) and who < game.plan.size and game.is_locked(who) and not game.is_released

pub fn show_if_locked(who: Size) {
  if game.is_locked(who) { @refused = who }
}

// This draws nothing of its own, since the notice is one of the page's toasts.
pub view LockNotice() {
  // Only a toast that has a button can be waited for or taken away, so this has an empty one, which
  // lock_notice.css hides.
  task show {
    restart on @refused, @is_still_true

    if @refused is some(who) and @is_still_true {
      _ = await toasts.show_with_button("{game.person(who).name} is locked.", "", duration: 5s)
    }

    @refused = none
  }
}
