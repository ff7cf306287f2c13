// How the crossing turned out, which is shown once the light has changed.
import icons { Icon }
import ./badge { Badge }
import ./fate
import ./game
import ./miss
import ./puzzle { Star, Verdict }
import ./puzzles
import ./replay
import ./saves
import ./wording

pub view Outcome() {
  verdict = game.verdict

  <section class="outcome" class.won={verdict.stars.has(:everyone_home)}>
    <h3>{headline(verdict)}</h3>
    <ul class="fates">
      for who in 0..game.plan.size {
        <li><Badge person={game.person(who)}/> " {fate_of(who)}" <NearMiss who={who}/></li>
      }
    </ul>
    if not verdict.stranded.is_empty() {
      <div class="stranded">
        <strong>"Stranded in the road"</strong>
        <ul>
          for who in verdict.stranded { <li><Badge person={game.person(who)}/></li> }
        </ul>
      </div>
    }
    if not verdict.stars.is_empty() {
      <ul class="stars">
        for star in Star.all { <Award star={star} verdict={verdict}/> }
      </ul>
    }
    if verdict.stars.has(:everyone_home) { <Finale/> }
  </section>
}

view NearMiss(who: Size) {
  if miss.of(game.puzzle.street, game.run, who) is some(near) {
    " "
    <button
      class="link miss"
      on.click={
        replay.measure(near)

        // On a phone, the street may have been scrolled out of sight.
        Window.scroll_into_view("board")
      }
    >
      "Missed the {near.shop.title.lower_ascii()} by {wording.meters(near.tenths)} at {wording.seconds(near.tick)}."
    </button>
  }
}

view Finale() {
  stars = puzzles.all.map(puzzle => saves.stars_of(puzzle))

  if not stars.has(0) {
    <p class="finale">
      "That's every crossing, with {stars.sum()} of {stars.size * Star.all.size} stars. Thank you for giving way."
    </p>
  }
}

view Award(star: Star, verdict: Verdict) {
  is_earned = verdict.stars.has(star)

  <li class.earned={is_earned}>
    <Icon name={icons.star}/>
    if not is_earned { <span class="sr-only">"Not earned: "</span> }
    match star {
      :everyone_home => "Everyone home"
      :nobody_stranded => "Nobody stranded"
      :within_par => "{verdict.sidesteps.with_noun("sidestep")}, par {game.puzzle.par}"
    }
  </li>
}

pub fn headline(verdict: Verdict) -> Text {
  if verdict.stars.size == Star.all.size { return "Impeccable manners!" }
  if verdict.stars.has(:everyone_home) { return "Home, with room for polish" }
  if verdict.home_count == 0 { return "Nobody got home" }

  "{verdict.home_count} of {game.plan.size} got home"
}

fn fate_of(who: Size) -> Text {
  match fate.of(game.run, who) {
    :home(shop, tick) => "reached the {shop.title.lower_ascii()} at {wording.seconds(tick)}."
    :turned_away(shop, occupant) =>
      "found {game.person(occupant).name} already in the {shop.title.lower_ascii()}."
    :at_planter => "was stopped by a planter."
    :at_edge => "came to the edge of the square."
    :still_walking => "was still walking when the light changed."
  }
}
