// The keyboard's shortcuts. Only those that make sense at the moment are listed.
import widgets/shortcuts { Command }
import ./game
import ./moves
import ./replay
import ./walker { ticks_per_second }

pub type Action =
  | turn(Int)
  | change_pace(Int)
  | pick(Size)
  | toggle_lock
  | undo
  | redo
  | release
  | adjust
  | play
  | skip(Int)

var listener = shortcuts.Listener()

pub live commands = if game.is_released { replay_commands() } else { planning_commands() }

fn planning_commands() -> List<Command<Action>> {
  var listed: List<Command<Action>> = [
    Command { id: :release, label: "Release", keys: "r" },
    Command { id: :turn(-1), label: "Turn left", keys: "left" },
    Command { id: :turn(1), label: "Turn right", keys: "right" },
    Command { id: :turn(-10), label: "Turn 10° left", keys: "shift+left" },
    Command { id: :turn(10), label: "Turn 10° right", keys: "shift+right" },
    Command { id: :change_pace(1), label: "Faster", keys: "up" },
    Command { id: :change_pace(-1), label: "Slower", keys: "down" },
    Command { id: :undo, label: "Undo", keys: "mod+z" },
    Command { id: :redo, label: "Redo", keys: "mod+shift+z" },
  ]
  if game.can_lock {
    listed.push(Command { id: :toggle_lock, label: "Lock or unlock", keys: "l" })
  }

  for who in 0..game.plan.size {
    listed.push(Command {
      id: :pick(who),
      label: "Pick {game.person(who).name}",
      keys: "{who + 1}",
    })
  }

  listed
}

fn replay_commands() -> List<Command<Action>> {
  [
    Command { id: :adjust, label: "Adjust the plan", keys: "r" },
    Command { id: :play, label: "Play or pause", keys: "p" },
    Command { id: :skip(-1), label: "Back a moment", keys: "left" },
    Command { id: :skip(1), label: "On a moment", keys: "right" },
    Command { id: :skip(-ticks_per_second), label: "Back a second", keys: "shift+left" },
    Command { id: :skip(ticks_per_second), label: "On a second", keys: "shift+right" },
  ]
}

pub fn press(event: KeyEvent) {
  pressed = @listener.press(event, @commands) else return

  // A held key goes on turning or skipping, but it doesn't flip a switch back and forth.
  if event.repeat and pressed is :release | :adjust | :play | :toggle_lock { return }

  match pressed {
    :turn(degrees) => moves.turn(game.picked, degrees)
    :change_pace(steps) => moves.shift_pace(game.picked, steps)
    :pick(who) => moves.pick(who)
    :toggle_lock => moves.toggle_lock(game.picked)
    :undo => moves.undo()
    :redo => moves.redo()
    :release => replay.release()
    :adjust => game.return_to_plan()
    :play => replay.toggle_playing()
    :skip(ticks) => replay.seek(replay.tick + ticks)
  }
}
