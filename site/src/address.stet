// The page's address names the open puzzle. A link that's shared has a plan in it too.
import browser
import router
import widgets/toasts
import ./game
import ./history { Version }
import ./layout
import ./moves
import ./plan_text
import ./puzzle { Plan }
import ./puzzles
import ./saves

pub fn open(index: Size) {
  moves.open_crossing(index)
  router.replace("?crossing={index + 1}")
  layout.scroll_to_start()
}

pub fn arrive() {
  (linked, shared) = (linked_puzzle(), router.query("plan"))
  open(linked else first_unsolved())
  text = shared else return
  if linked is not none and plan_text.parse(text, game.plan.size) is some(plan) {
    show_linked_plan(plan)
    toasts.show("This is the plan from your link. Release it to see how it goes.")
  } else {
    toasts.show("The plan in that link couldn't be read.", kind: :warning)
  }
}

// The player's own plan stays saved until they change this one. The crossing has only just opened,
// so there's no drag to end.
pub fn show_linked_plan(plan: Plan) {
  history.step_without_saving(Version { shown: plan, own: history.own_plan })
}

fn linked_puzzle() -> Size? {
  number = try (try router.query("crossing")).to_int()
  if 1 <= number <= puzzles.all.size { number - 1 } else { none }
}

fn first_unsolved() -> Size {
  puzzles.all.find_where(puzzle => saves.stars_of(puzzle) == 0) else 0
}

pub action copy_link() {
  skip if running

  page = window.location.origin + window.location.pathname
  link = "{page}?crossing={game.puzzle_index + 1}&plan={plan_text.write(game.plan)}"
  if await Clipboard.write(link) {
    toasts.show("Copied a link to this plan.", kind: :success)
  } else {
    toasts.show("This browser wouldn't copy the link: {link}", kind: :error, duration: 0s)
  }
}
