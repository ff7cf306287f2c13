// Reads saved text an entry at a time, so that damage to one crossing's costs no other.
import json { Json, RawJson }
import ./plan_text
import ./progress { Attempt, Progress }
import ./puzzles

// `damaged` has the titles of the crossings that lost something.
pub data Salvage { progress: Progress, damaged: List<Text> = [], is_whole: Bool = true }

data Entries is Json { attempts: Map<Text, RawJson> }

pub fn of(text: Str) -> Salvage {
  if json.try_decode<Entries>(text) is some(entries) {
    var texts = Map<Text, Text>()
    for title, entry in entries.attempts { texts[title] = entry.text() }

    found = of_entries(texts)
    return Salvage { ..found, is_whole: found.is_whole and is_all_read(text, ["attempts"]) }
  }

  Salvage { ..of_entries(find_entries(text)), is_whole: false }
}

// This is none if anything at all is damaged.
pub fn read_whole(text: Str) -> Progress? {
  if of(text).is_whole { json.try_decode<Progress>(text) } else { none }
}

// Decoding skips a field whose name it doesn't know, and takes a null plan for an empty one.
// json.decode_strict would refuse both, but it makes the page a tenth larger.
fn is_all_read(object: Str, names: [Text]) -> Bool {
  fields = json.try_decode<Map<Text, RawJson>>(object) else return false
  fields.all((name, value) => names.has(name) and not (name == "plan" and value.text() == "null"))
}

// Where the JSON itself is broken, an entry runs from its crossing's title to the next closing
// brace.
fn find_entries(text: Str) -> Map<Text, Text> {
  var entries = Map<Text, Text>()
  for puzzle in puzzles.all {
    (_, some(rest)) = text.cut_text("{json.quote(puzzle.title)}:") else continue
    entries[puzzle.title] = "{rest.cut('}').0}\}"
  }

  entries
}

fn of_entries(entries: Map<Text, Text>) -> Salvage {
  // What's kept of a crossing depends on its own entry alone.
  claim every title: Text {
    kept = if entries.get(title) is some(entry) { read_entry(title, entry) } else { none }
    progress.attempt_at(result.progress, title) == (kept else Attempt {})
  }

  var attempts = Map<Text, Attempt>(), damaged = List<Text>()
  for title, entry in entries {
    invariant every done: Text {
      attempts.get(done)
        == if entries.get(done) is some(text) and not _rest.has(done) {
          read_entry(done, text)
        } else {
          none
        }
    }

    kept = read_entry(title, entry)
    if kept is some(attempt) { attempts[title] = attempt }
    is_changed = kept is none or kept != json.try_decode<Attempt>(entry)
    if is_changed or not is_all_read(entry, ["plan", "stars", "best"]) { damaged.push(title) }
  }

  Salvage { progress: Progress(attempts), damaged, is_whole: damaged.is_empty() }
}

// A plan that can't be read, or a field with an unknown name, doesn't cost the other fields.
fn read_entry(title: Str, entry: Str) -> Attempt? {
  var attempt = try json.try_decode<Attempt>(entry)
  puzzle = puzzles.all.first_where(puzzle => puzzle.title == title) else return attempt
  if plan_text.parse(attempt.plan, puzzle.party.size) is none { attempt.plan = "" }
  if plan_text.parse(attempt.best else "", puzzle.party.size) is none { attempt.best = none }
  attempt
}

// What the player is told as the page opens.
pub fn Salvage.notice(self) -> Text? {
  if @is_whole { return none }

  names = if @damaged.is_empty() { "" } else { " for {@damaged.join(", ")}" }
  if @progress.is_empty() {
    "Your saved progress{names} couldn't be read, so the game starts afresh."
  } else {
    "Some of your saved progress{names} couldn't be read. The rest has been kept."
  }
}
