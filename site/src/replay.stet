// The clock that plays a released plan, and lets the player go back and forth through it.
import ./drag
import ./game
import ./miss { Miss }
import ./saves
import ./walker { ticks_per_second }

// This counts ticks, with a fraction so that people move smoothly between them.
pub var time = 0.0
pub var is_playing = false
pub var is_slow = false

// Once the light has changed, the outcome stays on show while the player looks back.
pub var has_finished = false

// A win is saved once, when the replay first shows that the last of the party has stopped.
var is_judged = false

// The near miss that the replay is paused at, until it moves again.
pub var measured: Miss? = none

pub live tick: Size = @time.floor().to_int_clamped(0, game.run.last_tick())
pub live is_at_end = @tick == game.run.last_tick()

// When the last of the player's walkers has stopped, the rest of the light goes by quickly.
live party_halt = List.filled_by(game.plan.size, who => game.run.halt_of(who)).max() else 0

live speed = if @is_slow {
  0.4
} else if @tick > @party_halt + ticks_per_second {
  4.0
} else {
  1.25
}

pub fn release() {
  drag.end_and_save()
  game.release()
  @time = 0.0
  @has_finished = false
  @is_judged = false
  @measured = none
  @is_playing = true
}

pub fn toggle_playing() {
  if @is_at_end { @time = 0.0 }
  @is_playing = not @is_playing
  @measured = none
}

pub fn toggle_slow() { @is_slow = not @is_slow }

// Pauses at this tick, or at the nearest one that there is.
pub fn seek(to: Int) {
  @is_playing = false
  @measured = none
  move_to(F64(to))
}

pub fn measure(miss: Miss) {
  seek(miss.tick)
  @measured = miss
}

fn move_to(ticks: F64) {
  @time = ticks.clamp(0.0, F64(game.run.last_tick()))
  if @tick >= @party_halt and not @is_judged {
    @is_judged = true
    saves.keep_win(game.round)
  }

  if @is_at_end {
    @is_playing = false
    @has_finished = true
  }
}

task play {
  run while game.is_released and @is_playing

  var last_frame = await Window.next_frame()
  loop {
    now = await Window.next_frame()

    // A hidden tab gets no frames, so a long gap counts as a short one.
    seconds = min(now - last_frame, 100.0) / 1000.0
    last_frame = now
    move_to(@time + seconds * F64(ticks_per_second) * @speed)
  }
}
