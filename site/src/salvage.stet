// What counts as damage in saved text, and what's kept of it. The text is read an entry at a time,
// so that damage to one crossing's costs no other.
import format
import json { Json, RawJson }
import ./plan_text
import ./progress { Attempt, Progress }
import ./puzzles

// `damaged` has the titles of the crossings that lost something.
pub data Salvage { progress: Progress, damaged: List<Text> = [], is_whole: Bool = true }

// What's left of one crossing's entry.
data Reading { kept: Attempt?, is_damaged: Bool }

data Entries is Json { attempts: Map<Text, RawJson> }
type Fields = Map<Text, RawJson>

// These come from the types, so a field that's added to Attempt is known here too.
const outer_names = format.names_of<Entries, json.Format>()
const attempt_names = format.names_of<Attempt, json.Format>()

// Outside the entries, damage is broken JSON or a field beside `attempts`. Neither costs an entry
// that can still be found.
pub fn of(text: Str) -> Salvage {
  outer = json.try_decode<Entries>(text)
    else return Salvage { ..of_entries(find_entries(text)), is_whole: false }

  var entries = Map<Text, Text>()
  for title, entry in outer.attempts { entries[title] = entry.text() }

  found = of_entries(entries)
  has_unknown_field = not are_all_known(json.try_decode<Fields>(text), outer_names)
  Salvage { ..found, is_whole: found.is_whole and not has_unknown_field }
}

// An entry that can't be decoded is lost whole. Any other damage costs only its own field. A field
// that's absent is no damage, and nor is a null best plan.
fn read_entry(title: Str, entry: Str) -> Reading {
  var kept = json.try_decode<Attempt>(entry) else return Reading { kept: none, is_damaged: true }

  // Decoding has passed over these two. json.decode_strict wouldn't, but it makes the page a tenth
  // larger.
  fields = json.try_decode<Fields>(entry)
  has_unknown_field = not are_all_known(fields, attempt_names)
  has_null_plan = fields?.get("plan")?.text() == "null"

  has_garbled_plan = kept.plan != "" and is_garbled(title, kept.plan)
  has_garbled_best = kept.best is some(best) and is_garbled(title, best)
  if has_garbled_plan { kept.plan = "" }
  if has_garbled_best { kept.best = none }

  Reading {
    kept,
    is_damaged: has_unknown_field or has_null_plan or has_garbled_plan or has_garbled_best,
  }
}

// `fields` is none if they couldn't be listed, as when a name is repeated.
fn are_all_known(fields: Fields?, names: [Str]) -> Bool {
  fields is some(listed) and listed.all((name, _) => names.has(name))
}

// A plan for a crossing that this version doesn't have can't be judged, so it's kept as it is.
fn is_garbled(title: Str, plan: Str) -> Bool {
  puzzle = puzzles.all.first_where(puzzle => puzzle.title == title) else return false
  plan_text.parse(plan, puzzle.party.size) is none
}

// Where the JSON itself is broken, an entry runs from its crossing's title to the next closing
// brace.
fn find_entries(text: Str) -> Map<Text, Text> {
  var entries = Map<Text, Text>()
  for puzzle in puzzles.all {
    (_, some(rest)) = text.cut_text("{json.quote(puzzle.title)}:") else continue
    entries[puzzle.title] = "{rest.cut('}').0}\}"
  }

  entries
}

fn of_entries(entries: Map<Text, Text>) -> Salvage {
  // What's kept of a crossing depends on its own entry alone.
  claim every title: Text {
    kept = if entries.get(title) is some(entry) { read_entry(title, entry).kept } else { none }
    progress.attempt_at(result.progress, title) == (kept else Attempt {})
  }

  var attempts = Map<Text, Attempt>(), damaged = List<Text>()
  for title, entry in entries {
    invariant every done: Text {
      attempts.get(done)
        == if entries.get(done) is some(text) and not _rest.has(done) {
          read_entry(done, text).kept
        } else {
          none
        }
    }

    reading = read_entry(title, entry)
    if reading.kept is some(attempt) { attempts[title] = attempt }
    if reading.is_damaged { damaged.push(title) }
  }

  Salvage { progress: Progress(attempts), damaged, is_whole: damaged.is_empty() }
}

// This is none if anything at all is damaged. Sound text is decoded as a Progress, which is how
// `stet check` knows that old saves still open.
pub fn read_whole(text: Str) -> Progress? {
  if of(text).is_whole { json.try_decode<Progress>(text) } else { none }
}

// What the player is told as the page opens.
pub fn Salvage.notice(self) -> Text? {
  if @is_whole { return none }

  names = if @damaged.is_empty() { "" } else { " for {@damaged.join(", ")}" }
  if @progress.is_empty() {
    "Your saved progress{names} couldn't be read, so the game starts afresh."
  } else {
    "Some of your saved progress{names} couldn't be read. The rest has been kept."
  }
}
