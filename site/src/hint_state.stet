// Works out the hint that was asked for, and narrows each of its aims down to a fan of headings.
import worker
import ./game
import ./geometry { Heading }
import ./hint

const fan_degrees = 20

pub data Fan { from: Heading, to: Heading }

pub live question = game.round.question
pub live shown = game.round.hint

// The walker whose Hint was pressed, for as long as there's something to show for it.
pub live asker = if @shown is some(shown) { some(shown.question.who) } else { @question?.who }

// A search can take seconds, so it has a thread of its own, which ends if the question is dropped.
task search {
  restart on @question

  asked = copy (@question else return)
  found = await worker.run(() => hint.of(asked))

  // If the worker couldn't be loaded, a hint that holds up the page is better than none.
  game.answer(found else hint.of(asked))
}

pub fn fan_round(heading: Heading) -> Fan {
  from = heading - heading % fan_degrees
  Fan { from, to: geometry.turned(from, fan_degrees) }
}
