// The player's progress, as the browser keeps it. Each change is made to the newest saved value,
// which may be another tab's.
import storage
import widgets/toasts
import ./progress { Progress }
import ./puzzle { Plan, Puzzle }
import ./round { Round }
import ./salvage { Salvage }

const slot_key = "progress"

// This slot refuses text that has any damage, and so sets it aside before saving over it.
live saved = storage.slot(slot_key, Progress(), from_text: salvage.read_whole)

// This one is only read. What can be salvaged from it stands in until the next save.
live saved_text = storage.slot(slot_key, "", from_text: as_it_is)

live salvaged = @saved_text.found.map(text => salvage.of(text))
  else Salvage { progress: Progress() }

live newest = @saved.found else @salvaged.progress

fn as_it_is(text: Str) -> Text? { text }

pub fn report_damage() {
  if @salvaged.notice() is some(notice) { toasts.show(notice, kind: :warning, duration: 0s) }
}

pub fn stars_of(puzzle: Puzzle) -> Int { @newest.stars_of(puzzle) }

pub fn plan_for(puzzle: Puzzle) -> Plan { @newest.plan_for(puzzle) }

pub fn saved_best_for(puzzle: Puzzle) -> Plan? { @newest.saved_best_for(puzzle) }

pub fn keep_plan(puzzle: Puzzle, plan: Plan) { change(it => it.keep_plan(puzzle, plan)) }

pub fn keep_win(round: Round) {
  if round.stars > 0 { change(it => it.keep_win(round)) }
}

// A slot that can't be read starts from nothing, so what was salvaged is put back first.
fn change(make_change: pure fn(edit Progress)) {
  @saved_text.read_again()
  rescued = copy @salvaged.progress
  @saved.change(it => {
    if it.is_empty() { it = copy rescued }
    make_change(edit it)
  })
}
