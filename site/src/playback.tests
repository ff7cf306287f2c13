// No claim says what a view draws, so these read a busy crossing back, for every walker. What they
// expect is taken from the run's scenes, and not from the helpers that the views call.
import test_tabs { BrowserTab, css, open_tab }
import ./cast
import ./page_helpers { run_to_end }
import ./plan_text
import ./puzzles
import ./run { Run }
import ./street { is_in_road }

with test_tabs

// One plan wins the last crossing, and the other fails at it.
fn open_last_crossing() -> (BrowserTab, Run) {
  puzzle = puzzles.all[8]
  plan = if each(true, false) { puzzle.solution() } else { puzzle.opening_plan() }
  (open_tab("/?crossing=9&plan={plan_text.write(plan)}"), puzzle.run(plan))
}

fn place(run: Run, who: Size, tick: Size, between: Str = ",") -> Text {
  position = run.scenes[tick].walkers[who].position
  "{position.x}{between}{position.y}"
}

fn turning_ticks(run: Run, who: Size) -> List<Int> {
  List
    .filled_by(run.last_tick(), tick => tick)
    .filter(tick => run.scenes[tick].sidestep_of(who) is not none)
}

fn line(run: Run, who: Size, until: Size) -> Text {
  turns = turning_ticks(run, who).filter(tick => tick < until)
  ([0] + turns + [until]).map(tick => place(run, who, tick)).join(" ")
}

fn badge(who: Size) -> Text { "{who + 1} {cast.person(who, 3).name}" }

fn clock(tick: Size) -> Text { "{tick / 10}.{tick % 10} s" }

test "each walker's forecast, and the trail that they leave, is the path that they walk" {
  (tab, run) = open_last_crossing()
  for who in 0..3 {
    until = min((turning_ticks(run, who).first() else run.last_tick()) + 20, run.last_tick())
    expect tab.attribute(css(".forecast.tint-{who} .dashes"), "points") == line(run, who, until)
  }

  run_to_end(tab)
  tab.click("Adjust the plan")
  for who in 0..3 {
    expect tab.attribute(css(".last-trail.tint-{who}"), "points") == line(run, who, run.last_tick())
  }
}

test "partway through a replay, everyone stands at the end of their own trail" {
  (tab, run) = open_last_crossing()
  tab.click("Release")
  tab.type("Moment of the replay", "60")
  for who, walker in run.scenes[60].walkers {
    expect not walker.is_inside()
    expect tab.attribute(css(".people .figure:nth-child({who + 1})"), "transform")
      == "translate({place(run, who, 60, between: " ")})"

    trail = if who < 3 { ".trail.tint-{who}" } else { ".crowd-trail" }
    points = "{line(run, who, 60)} {place(run, who, 60)}"
    expect tab.count(css("{trail}[points='{points}']")) == 1
  }
}

test "the log has each sidestep once, in order" {
  (tab, run) = open_last_crossing()
  var everyone = List<Text>(), with_party = List<Text>()
  for tick in 0..run.last_tick() {
    for who in 0..16 {
      sidestep = run.scenes[tick].sidestep_of(who) else continue
      other = sidestep.threat.other
      entry = "{clock(tick)} {badge(who)} stepped {sidestep.side.name} for {badge(other)}"
      everyone.push(entry)
      if who < 3 or other < 3 { with_party.push(entry) }
    }
  }

  tab.click("Release")
  expect tab.texts(css(".log li")) == with_party
  tab.click(css(".log input"))
  expect tab.texts(css(".log li")) == everyone
}

test "the outcome lists all who are stranded, and when each walker got home" {
  (tab, run) = open_last_crossing()
  run_to_end(tab)
  var stranded = List<Text>()
  for who, walker in run.finish() {
    if is_in_road(walker.position) { stranded.push(badge(who)) }
  }

  expect tab.texts(css(".stranded li")) == stranded
  for who, fate in tab.texts(css(".fates li")) {
    arrival = run.scenes.find_where(scene => scene.walkers[who].is_inside())
    expect fate.starts_with(badge(who))
    expect fate.cut_text(" Missed ").0.cut_text(" at ").1 == arrival.map(tick => "{clock(tick)}.")
  }
}
