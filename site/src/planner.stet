// The panel in which the player sets each walker's heading and pace.
import browser
import icons { Icon }
import ./best_plan
import ./history
import ./badge { Badge }
import ./forecast { Forecast }
import ./game
import ./hint_line { HintLine }
import ./legend { Legend }
import ./moves
import ./walker { Aim, Pace }
import ./wording

pub view Planner() {
  <ul class="party">
    for who, aim in game.plan key who { <Controls who={who} aim={aim}/> }
  </ul>
  <div class="history">
    <button class="ghost small" disabled={not history.can_undo} on.click={moves.undo()}>
      <Icon name={icons.undo_2}/> "Undo"
    </button>
    <button class="ghost small" disabled={not history.can_redo} on.click={moves.redo()}>
      <Icon name={icons.redo_2}/> "Redo"
    </button>
    <span>"Par: {game.puzzle.par.with_noun("sidestep")}"</span>
  </div>
  if best_plan.offered is some(best) {
    <div class="best">
      <button class="small" on.click={best_plan.bring_back()}>
        <Icon name={icons.star}/> "My best plan"
      </button>
      <span>"{best.stars.with_noun("star")}, {best.sidesteps.with_noun("sidestep")}"</span>
    </div>
  }
  <Legend/>
}

view Controls(who: Size, aim: Aim) {
  person = game.person(who)
  is_locked = game.is_locked(who)

  // A finger that comes down here may be about to scroll, so only a whole click picks the walker.
  <li class={person.tint()} class.picked={who == game.picked} on.click={moves.pick(who)}>
    <button class="plain name" aria-pressed={who == game.picked} on.click={moves.pick(who)}>
      <Badge person={person}/>
      if is_locked { <Icon name={icons.lock} class="padlock"/> }
    </button>
    <HeadingField who={who} name={person.name} heading={aim.heading} is_locked={is_locked}/>
    <div class="switches">
      <div class="segmented" role="group" aria-label="{person.name}'s pace">
        for pace in Pace.all {
          <button
            aria-label="{pace.label}, {person.name}"
            aria-pressed={pace == aim.pace}
            disabled={is_locked}
            on.click={moves.set_pace(who, pace)}
          >
            {pace.label}
          </button>
        }
      </div>
      if game.can_lock {
        <button
          class="lock"
          aria-label="Lock {person.name}"
          aria-pressed={is_locked}
          on.click={moves.toggle_lock(who)}
        >
          "Lock"
        </button>
      }
    </div>
    <p class="forecast">{in_words(game.forecasts[who])}</p>
    <HintLine who={who} name={person.name}/>
  </li>
}

fn in_words(forecast: Forecast) -> Text {
  if forecast.meeting is some(event) {
    other = game.person(event.sidestep.threat.other)
    return "Will step {event.sidestep.side.name} for {other.name} ({other.number}) at {wording.seconds(event.tick)}."
  }

  match forecast.status {
    :stopped(:planter) => "Will meet nobody, and stop at a planter."
    :walking => "Will meet nobody before the light changes."
    else => "Will meet nobody, and go straight on."
  }
}

// Takes the focus from a HeadingField, which enters what's been typed there, as a press on the
// street has to. This returns false if none of them has the focus.
pub fn leave_heading_field() -> Bool {
  field = document.query_selector(".heading input:focus") else return false
  field.blur()
  true
}

// leave_heading_field finds the input by the class "heading", and relies on its on.change.
view HeadingField(who: Size, name: Str, heading: Int, is_locked: Bool) {
  <div class="heading">
    <button
      class="ghost icon"
      aria-label="Turn {name} left"
      disabled={is_locked}
      on.click={moves.turn(who, -1)}
    >
      <Icon name={icons.rotate_ccw}/>
    </button>
    <input
      inputmode="numeric"
      aria-label="{name}'s heading, in degrees from north"
      value={heading}
      disabled={is_locked}
      on.change={moves.set_heading(who, value.floor_mod(360))}
    />
    <span aria-hidden="true">"°"</span>
    <button
      class="ghost icon"
      aria-label="Turn {name} right"
      disabled={is_locked}
      on.click={moves.turn(who, 1)}
    >
      <Icon name={icons.rotate_cw}/>
    </button>
  </div>
}
