// The list of who gave way to whom. Each line is a button that goes to its moment.
import ./badge { Badge }
import ./game
import ./remarks
import ./replay
import ./run { Event }
import ./wording

pub view Log() {
  var shows_strangers = false
  live shown = game.events.filter(event => @shows_strangers or event.involves(game.plan.size))
  live strangers_count = game.events.count(event => not event.involves(game.plan.size))

  <section class="log">
    <h3>"Who gave way to whom"</h3>
    if @shown.is_empty() {
      <p class="nothing">"Nobody met your party, so nothing bent their way."</p>
    }
    <ol>
      for event in @shown key (event.tick, event.sidestep.who) { <Entry entry={event}/> }
    </ol>
    if @strangers_count > 0 {
      <label>
        <input type="checkbox" checked={edit @shows_strangers}/>
        "Include {@strangers_count.with_noun("sidestep")} between strangers"
      </label>
    }
  </section>
}

view Entry(entry: Event) {
  sidestep = entry.sidestep

  <li>
    <button
      class="plain"
      class.current={remarks.is_current(entry, replay.tick)}
      class.to-come={entry.tick > replay.tick}
      on.click={replay.seek(entry.tick)}
    >
      <span class="when">"{wording.seconds(entry.tick)} "</span>
      <span>
        <Badge person={game.person(sidestep.who)}/>
        " stepped {sidestep.side.name} for "
        <Badge person={game.person(sidestep.threat.other)}/>
      </span>
    </button>
  </li>
}
