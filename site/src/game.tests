// The page is played beside a plain model of its plans, its undo and its saved stars.
import test_tabs { BrowserTab, css, open_tab, role }
import ./page_helpers { heading_of }

type Step = solve | turn | undo | redo | release_or_adjust | skip_to_end | switch_crossing | reload
type Steps = List<Step> where it.size <= 12

// These are the first two crossings, which have one walker each.
data Model {
  open: Size = 0,
  aims: List<Aim> = [puzzles.all[0].opening_plan()[0], puzzles.all[1].opening_plan()[0]],
  stars: List<Int> = [0, 0],
  undone: List<Aim> = [],
  earlier: List<Aim> = [],
  is_released: Bool = false,
}

fn Model.change(edit self, aim: Aim) {
  if @is_released or aim == @aims[@open] { return }

  @earlier.push(@aims[@open])
  @undone = []
  @aims[@open] = aim
}

fn Model.step(edit self, step: Step) {
  (crossing, aim) = (puzzles.all[@open], @aims[@open])
  match step {
    :solve => @change(crossing.solution()[0])
    :turn => @change(Aim { ..aim, heading: (aim.heading + 10) % 360 })
    :undo => if not @is_released and @earlier.pop() is some(before) {
      @undone.push(aim)
      @aims[@open] = before
    }
    :redo => if not @is_released and @undone.pop() is some(after) {
      @earlier.push(aim)
      @aims[@open] = after
    }
    :release_or_adjust => @is_released = not @is_released
    :skip_to_end => {
      @is_released = true
      @stars[@open] = max(@stars[@open], crossing.judge(crossing.run([aim])).stars.size)
    }
    :switch_crossing => self = Model { open: 1 - @open, aims: @aims, stars: @stars }
    :reload => self = Model { open: @open, aims: @aims, stars: @stars }
  }
}

// The keys are pressed during a replay too, where they mustn't touch the plan.
fn play(tab: BrowserTab, step: Step, model: Model) {
  match step {
    :solve => if not model.is_released {
      if tab.is_visible("Hint for Ada") { tab.click("Hint for Ada") }
      tab.click("Show me Ada's answer")
    }
    :turn => tab.press(if model.is_released { "right" } else { "shift+right" })
    :undo => tab.press("ctrl+z")
    :redo => tab.press("ctrl+shift+z")
    :release_or_adjust => tab.press("r")
    :skip_to_end => {
      if not model.is_released { tab.click("Release") }
      tab.click(role(:button, "Skip to the end"))
    }
    :switch_crossing => tab.click("Crossing {2 - model.open}")
    :reload => tab.reload()
  }
}

fn expect_agreement(steps: [Step]) {
  tab = open_tab("/")
  var model = Model {}
  for step in steps {
    play(tab, step, model)
    model.step(step)
    for at, stars in model.stars {
      expect tab.count(css("nav button:nth-child({at + 1}) .won")) == stars
    }

    expect tab.is_visible("Adjust the plan") == model.is_released
    if model.is_released { continue }

    aim = model.aims[model.open]
    expect heading_of(tab, "Ada") == "{aim.heading}"
    expect tab.texts(css(".segmented [aria-pressed=true]")) == [aim.pace.label]
    expect tab.is_disabled("Undo") == model.earlier.is_empty()
    expect tab.is_disabled("Redo") == model.undone.is_empty()
  }
}

test "plans, undo and stars agree with a plain model" (steps: Steps) with test_tabs {
  set_time_limit(120s)
  expect_agreement(steps)
}

test "an undo or a redo is saved, and does nothing during a replay" with test_tabs {
  expect_agreement([
    :solve, :turn, :undo, :skip_to_end, :undo, :redo, :turn, :release_or_adjust, :reload, :turn,
    :undo, :redo, :reload, :switch_crossing, :solve, :release_or_adjust, :switch_crossing,
  ])
}
