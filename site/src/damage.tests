// What the page does with saved text that has been damaged.
import test_tabs { open_tab }
import ./page_helpers { aim, heading_of, notices, open_on, run_to_end, stars_shown }
import ./plan_text
import ./puzzle { Puzzle }
import ./puzzles

with test_tabs

fn notice_for(names: Str) -> Text {
  "Some of your saved progress for {names} couldn't be read. The rest has been kept."
}

const second_is_damaged = `{"attempts":{"After You":{"plan":"70.walk","stars":3},`
  + `"Mind Your Pace":{"plan":"318.hurry","stars":7}}}`

test "a damaged entry costs only its own crossing, which a notice names" {
  tab = open_on(second_is_damaged)
  expect stars_shown(tab, crossing: 1) == 3 and heading_of(tab, "Ada") == "70"
  expect notices(tab) == [notice_for("Mind Your Pace")]
  tab.click("Crossing 2")
  expect stars_shown(tab, crossing: 2) == 0 and heading_of(tab, "Ada") == "315"

  aim(tab, "Ada", "300")
  tab.reload()
  expect heading_of(tab, "Ada") == "300" and notices(tab).is_empty()
  tab.click("Crossing 1")
  expect stars_shown(tab, crossing: 1) == 3 and heading_of(tab, "Ada") == "70"
  expect tab.stored(:local, "progress.unread") == second_is_damaged
}

test "if none of the text can be read, the game starts afresh and says so" {
  saved = each("nonsense", "", "null", `{"attempts":[]}`)
  tab = open_on(saved)
  expect notices(tab) == ["Your saved progress couldn't be read, so the game starts afresh."]
  expect stars_shown(tab, crossing: 1) == 0 and heading_of(tab, "Ada") == "45"
  aim(tab, "Ada", "10")
  expect tab.stored(:local, "progress.unread") == saved
}

test "saved text that makes no sense is treated as a fresh start" {
  tab = open_on(each("nonsense", `{"attempts":{"After You":{"plan":"1.walk-2.walk"}}}`))
  expect heading_of(tab, "Ada") == "45" and stars_shown(tab) == 0
}

// The last four leave the whole text unreadable as JSON.
type Harm =
  | too_many_stars
  | stars_as_text
  | not_an_object
  | lost_quote
  | lost_brace
  | cut_short
  | emptied

type Harms = List<(CrossingIndex, Harm)> where it.size <= 3
type CrossingIndex = Int where 0 <= it < 9

fn sound_entry(puzzle: Puzzle) -> Text {
  (latest, best) = (plan_text.write(puzzle.opening_plan()), plan_text.write(puzzle.solution()))
  `{"plan":"` + latest.replace("walk", "amble") + `","stars":3,"best":"` + best + `"}`
}

fn harmed(entry: Str, harm: Harm) -> Text {
  match harm {
    :too_many_stars => entry.replace(":3", ":4")
    :stars_as_text => entry.replace(":3", `:"three"`)
    :not_an_object => "[{entry}]"
    :lost_quote => entry.replace(`"plan"`, `"plan`)
    :lost_brace => entry.replace("\}", ",")
    :cut_short => entry.first_bytes(12)
    :emptied => ""
  }
}

// All nine crossings have been won, and then some of their entries are harmed.
fn expect_only_these_are_lost(harms: [(CrossingIndex, Harm)], played: CrossingIndex) {
  harm_at = Map.of(harms, ((at, harm)) => (Int(at), harm))
  var entries = List<Text>(), lost = List<Text>()
  for at, puzzle in puzzles.all {
    entry = harm_at.get(at).map(harm => harmed(sound_entry(puzzle), harm))
    entries.push("\"{puzzle.title}\":{entry else sound_entry(puzzle)}")
    if entry is not none { lost.push(puzzle.title) }
  }

  saved = `{"attempts":{` + entries.join(",") + "}}"
  tab = open_on(saved)
  expect notices(tab) == if lost.is_empty() { [] } else { [notice_for(lost.join(", "))] }
  for at in 0..9 {
    expect stars_shown(tab, crossing: at + 1) == if harm_at.has(at) { 0 } else { 3 }
  }

  tab.click("Crossing {played + 1}")
  expect tab.is_visible("My best plan") == not harm_at.has(played)
  tab.click("Hurry, Ada")
  tab.reload()
  expect notices(tab).is_empty()
  expect tab.stored(:local, "progress.unread") == if lost.is_empty() { none } else { some(saved) }

  now = tab.stored(:local, "progress") else ""
  for at, entry in entries {
    expect stars_shown(tab, crossing: at + 1) == if harm_at.has(at) { 0 } else { 3 }
    if at != played { expect now.contains(entry) == not harm_at.has(at) }
  }
}

test "whatever happens to some entries, the others are kept through a later save" (
  harms: Harms,
  played: CrossingIndex,
) {
  set_time_limit(120s)
  expect_only_these_are_lost(harms, played)
}

test "a damaged entry that has other crossings' names in it doesn't change them" {
  tab = open_on(
    `{"attempts":{"Mind Your Pace":{"stars":{"After You":{"stars":1},"Rush Hour":{"stars":1}}},`
      + `"After You":{"plan":"70.walk","stars":3}}}`
  )
  expect notices(tab) == [notice_for("Mind Your Pace")]
  expect stars_shown(tab, crossing: 1) == 3 and stars_shown(tab, crossing: 9) == 0
}

test "a plan that can't be read is reported and set aside, and its crossing keeps its stars" {
  saved = `{"attempts":{"After You":{"stars":3,"` + each("plan", "best") + `":"70.wa"}}}`
  tab = open_on(saved)
  expect notices(tab) == [notice_for("After You")]
  expect stars_shown(tab, crossing: 1) == 3 and heading_of(tab, "Ada") == "45"
  aim(tab, "Ada", "10")
  tab.reload()
  expect notices(tab).is_empty() and stars_shown(tab, crossing: 1) == 3
  expect tab.stored(:local, "progress.unread") == saved
}

test "damage that comes while the page is open costs no other crossing, even if it isn't heard" {
  tab = open_tab("/?crossing=3&plan=170.walk")
  tab.store(:local, "progress", second_is_damaged, is_heard: each(true, false))
  each(run_to_end(tab), aim(tab, "Ada", "10"))
  expect stars_shown(tab, crossing: 1) == 3
    and tab.stored(:local, "progress.unread") == second_is_damaged
  tab.visit("/?crossing=1")
  expect heading_of(tab, "Ada") == "70" and notices(tab).is_empty()
}

test "two tabs that opened on the same damage keep each other's work" {
  (first, second) = (open_on(second_is_damaged), open_tab("/?crossing=2"))
  aim(first, "Ada", "71")
  aim(second, "Ada", "300")
  first.reload()
  expect heading_of(first, "Ada") == "71" and stars_shown(first, crossing: 1) == 3
  first.click("Crossing 2")
  expect heading_of(first, "Ada") == "300"
}

test "damaged text isn't overwritten until there's room to set it aside" {
  tab = open_on(second_is_damaged)
  tab.set_storage_full(true)
  aim(tab, "Ada", "10")
  expect tab.is_visible("Your changes couldn't be saved on this device.")
  expect heading_of(tab, "Ada") == "10" and stars_shown(tab, crossing: 1) == 3
  expect tab.stored(:local, "progress") == second_is_damaged

  tab.set_storage_full(false)
  aim(tab, "Ada", "11")
  tab.reload()
  expect heading_of(tab, "Ada") == "11" and stars_shown(tab, crossing: 1) == 3
  expect tab.stored(:local, "progress.unread") == second_is_damaged
}

test "a field whose name is garbled is reported and set aside, and the entry's others are kept" {
  (name, garbled) = each(("stars", "stxrs"), ("best", "bxst"), ("plan", "pxan"))
  sound = `{"attempts":{"After You":{"plan":"10.walk","stars":3,"best":"70.walk"}}}`
  saved = sound.replace(name, garbled)
  tab = open_on(saved)
  expect notices(tab) == [notice_for("After You")]
  expect tab.is_visible("My best plan") == (name != "best")
  expect heading_of(tab, "Ada") == if name == "plan" { "45" } else { "10" }
  tab.click("Turn Ada right")
  expect tab.stored(:local, "progress.unread") == saved

  tab.reload()
  expect notices(tab).is_empty()
    and stars_shown(tab, crossing: 1) == if name == "stars" { 0 } else { 3 }
  expect tab.is_visible("My best plan") == (name != "best")
}

test "a field that's absent, as in an old save, is no damage" {
  tab = open_on(`{"attempts":{"After You":{"plan":"10.walk","stars":3}}}`)
  expect notices(tab).is_empty()
    and heading_of(tab, "Ada") == "10"
    and stars_shown(tab, crossing: 1) == 3
  tab.click("Turn Ada right")
  expect tab.stored(:local, "progress.unread") is none
}

test "a null best plan is no damage" {
  tab = open_on(`{"attempts":{"After You":{"plan":"10.walk","stars":3,"best":null}}}`)
  expect notices(tab).is_empty()
    and heading_of(tab, "Ada") == "10"
    and stars_shown(tab, crossing: 1) == 3
  expect not tab.is_visible("My best plan")
  tab.click("Turn Ada right")
  expect tab.stored(:local, "progress.unread") is none
}

test "a null plan is reported and set aside, and its crossing keeps its stars and its best plan" {
  saved = `{"attempts":{"After You":{"plan":null,"stars":3,"best":"70.walk"}}}`
  tab = open_on(saved)
  expect notices(tab) == [notice_for("After You")]
  expect stars_shown(tab, crossing: 1) == 3
    and heading_of(tab, "Ada") == "45"
    and tab.is_visible("My best plan")
  tab.click("Turn Ada right")
  expect tab.stored(:local, "progress.unread") == saved
}

test "if the only entry is lost, the notice names its crossing and says that the game starts afresh" {
  tab = open_on(`{"attempts":{"After You":{"plan":"10.walk","stars":4}}}`)
  expect notices(tab)
    == ["Your saved progress for After You couldn't be read, so the game starts afresh."]
  expect stars_shown(tab, crossing: 1) == 0 and heading_of(tab, "Ada") == "45"
}
