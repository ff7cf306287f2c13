// The replay's buttons and its timeline.
import icons { Icon }
import ./game
import ./replay
import ./wording

pub view Transport() {
  <div class="transport">
    <button
      class="ghost icon"
      aria-label={if replay.is_playing { "Pause" } else { "Play" }}
      on.click={replay.toggle_playing()}
    >
      <Icon name={if replay.is_playing { icons.pause } else { icons.play }}/>
    </button>
    <input
      type="range"
      aria-label="Moment of the replay"
      aria-valuetext={wording.seconds(replay.tick)}
      min="0"
      max={game.run.last_tick()}
      value={Int(replay.tick)}
      on.input={replay.seek(value)}
    />
    <span class="clock">{wording.seconds(replay.tick)}</span>
    <button
      class="ghost icon"
      aria-label="Slow motion"
      data-tip="Slow motion"
      aria-pressed={replay.is_slow}
      on.click={replay.toggle_slow()}
    >
      <Icon name={icons.snail}/>
    </button>
    <button
      class="ghost icon"
      aria-label="Skip to the end"
      data-tip="Skip to the end"
      on.click={replay.seek(game.run.last_tick())}
    >
      <Icon name={icons.skip_forward}/>
    </button>
  </div>
}
