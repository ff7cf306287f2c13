// The page is played beside a plain model of its plans, its undo, its stars and its best plans.
import test_tabs { BrowserTab, open_tab, role }
import ./page_helpers { ask_hint, plan_of, stars_shown }

type Step =
  | solve
  | turn
  | undo
  | redo
  | use_best
  | release_or_adjust
  | skip_to_end
  | switch_crossing
  | reload

type Steps = List<Step> where it.size <= 12

data Won { aim: Aim, stars: Int, sidesteps: Int }

// These are the first two crossings, which have one walker each.
data Model {
  open: Size = 0,
  aims: List<Aim> = [puzzles.all[0].opening_plan()[0], puzzles.all[1].opening_plan()[0]],
  stars: List<Int> = [0, 0],
  wins: List<List<Won>> = [[], []],
  undone: List<Aim> = [],
  earlier: List<Aim> = [],
  is_released: Bool = false,
}

fn Model.best(self) -> Won? {
  @wins[@open].sorted_by(won => (-won.stars, won.sidesteps)).first()
}

fn Model.change(edit self, aim: Aim) {
  if @is_released or aim == @aims[@open] { return }

  @earlier.push(@aims[@open])
  @undone = []
  @aims[@open] = aim
}

fn Model.step(edit self, step: Step) {
  (crossing, aim) = (puzzles.all[@open], @aims[@open])
  match step {
    // On these two, the widest run of three-star aims has the known solution at its middle.
    :solve => if crossing.judge(crossing.run([aim])).stars.size < 3 {
      @change(crossing.solution()[0])
    }
    :turn => @change(Aim { ..aim, heading: (aim.heading + 10) % 360 })
    :undo => if not @is_released and @earlier.pop() is some(before) {
      @undone.push(aim)
      @aims[@open] = before
    }
    :redo => if not @is_released and @undone.pop() is some(after) {
      @earlier.push(aim)
      @aims[@open] = after
    }
    :use_best => if @best() is some(won) { @change(won.aim) }
    :release_or_adjust => @is_released = not @is_released
    :skip_to_end => {
      @is_released = true
      judged = crossing.judge(crossing.run([aim]))
      @stars[@open] = max(@stars[@open], judged.stars.size)
      if judged.home_count == 1 {
        @wins[@open].push(Won { aim, stars: judged.stars.size, sidesteps: judged.sidesteps })
      }
    }
    :switch_crossing => self = Model { open: 1 - @open, aims: @aims, stars: @stars, wins: @wins }
    :reload => self = Model { open: @open, aims: @aims, stars: @stars, wins: @wins }
  }
}

// The keys are pressed during a replay too, where they mustn't touch the plan.
fn play(tab: BrowserTab, step: Step, model: Model) {
  match step {
    :solve => if not model.is_released {
      ask_hint(tab, "Ada")
      if not tab.is_visible("This plan needs no hint.") { tab.click("Show me Ada's answer") }
    }
    :turn => tab.press(if model.is_released { "right" } else { "shift+right" })
    :undo => tab.press("ctrl+z")
    :redo => tab.press("ctrl+shift+z")
    :use_best => if tab.is_visible("My best plan") { tab.click("My best plan") }
    :release_or_adjust => tab.press("r")
    :skip_to_end => {
      if not model.is_released { tab.click("Release") }
      tab.click(role(:button, "Skip to the end"))
    }
    :switch_crossing => tab.click("Crossing {2 - model.open}")
    :reload => tab.reload()
  }
}

fn expect_agreement(steps: [Step]) {
  tab = open_tab("/")
  var model = Model {}
  for step in steps {
    play(tab, step, model)
    model.step(step)
    for at, stars in model.stars { expect stars_shown(tab, crossing: at + 1) == stars }

    expect tab.is_visible("Adjust the plan") == model.is_released
    if model.is_released { continue }

    aim = model.aims[model.open]
    expect plan_of(tab) == "{aim.heading}.{aim.pace.name}"
    expect tab.is_disabled("Undo") == model.earlier.is_empty()
    expect tab.is_disabled("Redo") == model.undone.is_empty()
    expect tab.is_visible("My best plan") == (model.best() is not none)
  }
}

test "plans, undo and stars agree with a plain model" (steps: Steps) with test_tabs {
  set_time_limit(120s)
  expect_agreement(steps)
}

test "an undo or a redo is saved, and does nothing during a replay" with test_tabs {
  expect_agreement([
    :solve, :turn, :undo, :skip_to_end, :undo, :redo, :turn, :release_or_adjust, :reload, :turn,
    :undo, :redo, :reload, :switch_crossing, :solve, :release_or_adjust, :switch_crossing,
  ])
}

test "each crossing has its own best plan, and going back to it is a step like any other"
    with test_tabs {
  expect_agreement([
    :turn, :turn, :skip_to_end, :release_or_adjust, :solve, :use_best, :undo, :skip_to_end,
    :switch_crossing, :solve, :skip_to_end, :switch_crossing, :turn, :turn, :undo, :use_best, :redo,
    :undo, :reload, :use_best, :switch_crossing, :turn, :use_best,
  ])
}
