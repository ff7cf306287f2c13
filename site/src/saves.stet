// The player's progress, as the browser keeps it. Each change is made to the newest saved value,
// which may be another tab's.
import storage
import widgets/toasts
import ./progress { Progress }
import ./puzzle { Plan, Puzzle }
import ./round { Round }
import ./salvage { Salvage }

const slot_key = "progress"

// This slot refuses text that has any damage, and so sets it aside before saving over it.
live slot = storage.slot(slot_key, Progress(), from_text: salvage.read_whole)

// The same text, damaged or not. This slot is only read.
live raw_text = storage.slot(slot_key, "", from_text: as_it_is)

// The page reads only this. While the text is damaged, what's left of it stands in until a save.
live saved = if @slot.found is some(progress) { Salvage { progress } } else { salvage_text() }

fn as_it_is(text: Str) -> Text? { text }

fn salvage_text() -> Salvage {
  @raw_text.found.map(text => salvage.of(text)) else Salvage { progress: Progress() }
}

pub fn report_damage() {
  if @saved.notice() is some(notice) { toasts.show(notice, kind: :warning, duration: 0s) }
}

pub fn stars_of(puzzle: Puzzle) -> Int { @saved.progress.stars_of(puzzle) }

pub fn plan_for(puzzle: Puzzle) -> Plan { @saved.progress.plan_for(puzzle) }

pub fn saved_best_for(puzzle: Puzzle) -> Plan? { @saved.progress.saved_best_for(puzzle) }

pub fn keep_plan(puzzle: Puzzle, plan: Plan) { change(it => it.keep_plan(puzzle, plan)) }

pub fn keep_win(round: Round) {
  if round.stars > 0 { change(it => it.keep_win(round)) }
}

// A slot that can't be read starts from nothing, so what was salvaged is put back first.
fn change(make_change: pure fn(edit Progress)) {
  @raw_text.read_again()
  rescued = salvage_text().progress
  @slot.change(it => {
    if it.is_empty() { it = copy rescued }
    make_change(edit it)
  })
}
