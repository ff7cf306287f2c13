// A walker's Hint button, and the answer to it.
import page
import ./game
import ./hint { Hint, fan_round }
import ./hint_state
import ./score { Score }
import ./walker { Aim }
import ./wording

pub view HintLine(who: Size, name: Str) {
  // The most room that a hint has taken is kept after it has gone or shrunk, so that the controls
  // below don't jump from under the pointer that's using them.
  var room = 0.0

  task keep_room {
    run while hint_state.asker == some(who)

    await page.watch_rect("#answer-{who}", box => @room = max(@room, box?.height else 0.0))
  }

  // The press is kept from the walker's card, where it would end another pointer's drag.
  <button
    class="link ask"
    aria-label="Hint for {name}"
    on.click={
      event.stop_propagation()
      hint_state.ask(who)
    }
  >
    "Hint"
  </button>
  <div id="answer-{who}" class="answer" style.min-height="{@room}px" role="status">
    if hint_state.asker == some(who) {
      <div class="hint">
        if hint_state.shown is some(shown) { <Answer hint={shown}/> } else { <p>"Looking…"</p> }
      </div>
    }
  </div>
}

view Answer(hint: Hint) {
  match hint.advice {
    :needless => <p>"This plan needs no hint."</p>
    :try_other(other) => <p>
      "{name_of(hint.question.who)} can't do better alone. Try {name_of(other)}."
    </p>
    :aim(group, promise) => <Aims hint={hint} group={group} promise={promise}/>
  }
}

view Aims(hint: Hint, group: [Size], promise: Score) {
  names = wording.list(group.map(who => name_of(who)))
  locked = game.round.locked_against_hint().map(who => name_of(who))

  if group.size > 1 { <p>"{names} must change together."</p> }
  for who in group {
    <p>
      if group.size > 1 { "{name_of(who)}: " }
      <span>{roughly(hint.goal[who])}</span>
    </p>
  }
  <div class="offer">
    <p class="promise">{promised(promise, hint.goal.size)}</p>
    if locked.is_empty() {
      <button
        class="link"
        aria-label="Show me {names}'s answer"
        on.click={hint_state.follow_and_save(hint.question.who)}
      >
        "Show me"
      </button>
    } else {
      <p class="blocked">"Unlock {wording.list(locked)} first"</p>
    }
  </div>
}

fn name_of(who: Size) -> Text { game.person(who).name }

fn roughly(aim: Aim) -> Text {
  fan = fan_round(aim.heading)
  "{aim.pace.label}, between {fan.from}° and {fan.to}°."
}

fn promised(score: Score, party_size: Size) -> Text {
  if score.home_count < party_size { return "Can get {score.home_count} of {party_size} home" }

  "Can get everyone home, with {score.stars.with_noun("star")}"
}
