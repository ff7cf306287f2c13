// The page's side of a hint: asking, the search, and Show me. What a hint says is in hint.stet.
import worker
import ./drag
import ./game
import ./hint
import ./history
import ./moves

pub live question = game.round.question
pub live shown = game.round.hint

// The walker whose Hint was pressed, for as long as there's something to show for it.
pub live asker = if @shown is some(shown) { some(shown.question.who) } else { @question?.who }

// Asking picks the walker. During a drag it doesn't, since the drag would have to be ended and
// saved.
pub fn ask(who: Size) {
  claim never uses Storage.set

  if not drag.is_under_way { game.set_picked(who) }
  game.open_question(who)
}

// A search can take seconds, so it has a thread of its own, which ends if the question is dropped.
task search {
  restart on @question

  asked = copy (@question else return)
  found = await worker.run(() => hint.of(asked))

  // If the worker couldn't be loaded, a hint that holds up the page is better than none.
  game.show_hint(found else hint.of(asked))
}

pub fn follow_and_save(who_asked: Size) {
  moves.pick(who_asked)
  before = history.version
  game.show_hinted_aims()
  history.record_aims_and_save(before)
}
