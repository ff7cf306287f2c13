// The steps and readings that the page tests share.
import json { Json }
import test_tabs { BrowserTab, becomes_true, css, open_blank_tab, open_tab }
import ./cast
import ./progress { Attempt }
import ./puzzles

pub fn open_crossing(number: Int) -> BrowserTab {
  tab = open_tab("/")
  tab.click("Crossing {number}")
  tab
}

// Opens the page in a browser that already has this text saved.
pub fn open_on(saved: Str, address: Str = "/?crossing=1") -> BrowserTab {
  tab = open_blank_tab()
  tab.store(:local, "progress", saved)
  tab.visit(address)
  tab
}

pub fn open_sized(address: Str, width: Int, height: Int, has_touch: Bool = true) -> BrowserTab {
  tab = open_blank_tab()
  if has_touch { tab.add_touch_screen() }
  tab.resize(width, height)
  tab.visit(address)
  tab
}

// Slides a finger from the middle of the target, until it's this far below the top of the window.
pub fn swipe(tab: BrowserTab, target: Str, to_y: F64) {
  // A disabled control isn't something that a test can aim at, so this aims at the page.
  (page, box) = (tab.bounding_box(css(".page")), tab.bounding_box(target))
  x = box.x + box.width / 2.0 - page.x
  tab.finger_down(css(".page"), x, box.y + box.height / 2.0 - page.y)
  tab.finger_move(css(".page"), x, to_y - page.y)
  tab.finger_up()
}

pub fn heading_field(name: Str) -> Text { "{name}'s heading, in degrees from north" }

pub fn aim(tab: BrowserTab, name: Str, heading: Str) {
  tab.type(heading_field(name), heading)
  tab.press("enter")
}

// Moves the pointer to a place on the street, in millimeters from the middle.
pub fn point_to(tab: BrowserTab, x: F64, y: F64) { tab.point_at(css("#board"), x, y) }

pub fn follow_solution(tab: BrowserTab, number: Int) {
  solution = puzzles.all[number - 1].solution()
  for who, wanted in solution {
    name = cast.person(who, solution.size).name
    aim(tab, name, "{wanted.heading}")
    tab.click("{wanted.pace.label}, {name}")
  }
}

pub fn ask_hint(tab: BrowserTab, name: Str) {
  tab.click("Hint for {name}")
  expect becomes_true(1s, () => not tab.is_visible("Looking…"))
}

pub fn run_to_end(tab: BrowserTab) {
  tab.click("Release")
  tab.click("Skip to the end")
}

// The rest of these read the page, and change nothing.

pub fn picked(tab: BrowserTab) -> List<Text> { tab.texts(css(".name[aria-pressed=true]")) }

pub fn heading_of(tab: BrowserTab, name: Str) -> Text { tab.value(heading_field(name)) }

// The plan on show, as a link would have it. It's empty during a replay.
pub fn plan_of(tab: BrowserTab) -> Text {
  paces = tab.texts(css(".segmented [aria-pressed=true]"))
  List
    .filled_by(paces.size, who => {
      "{heading_of(tab, ["Ada", "Bo", "Cy"][who])}.{paces[who].lower_ascii()}"
    })
    .join("-")
}

data Saved is Json { attempts: Map<Text, Attempt> }

// The latest plan that's saved for a crossing, or none if it has no entry.
pub fn saved_plan_of(tab: BrowserTab, crossing: Int) -> Text? {
  saved = json.decode<Saved>(try tab.stored(:local, "progress"))
  saved.attempts.get(puzzles.all[crossing - 1].title)?.plan
}

// The stars in the row of crossings, for one of them or else for them all.
pub fn stars_shown(tab: BrowserTab, crossing: Int? = none) -> Int {
  button = if crossing is some(number) { "button:nth-child({number})" } else { "button" }
  tab.count(css("nav {button} .won"))
}

// The words under each star that the outcome awards.
pub fn awards(tab: BrowserTab) -> List<Text> { tab.texts(css(".stars .earned")) }

// Each notice has to end with the button that dismisses it, which is left out here.
pub fn notices(tab: BrowserTab) -> List<Text> {
  tab.texts(css(".toast")).map(notice => {
    expect notice.ends_with(" ×")
    notice.replace(" ×", "")
  })
}

pub fn clock_of(tab: BrowserTab) -> Text { tab.texts(css(".clock")).join("") }

pub fn hint_words(tab: BrowserTab) -> List<Text> { tab.texts(css(".hint p")) }

pub fn has_no_hint(tab: BrowserTab) -> Bool { tab.count(css(".hint, .fan")) == 0 }

// Those whose Lock is pressed, who must be just those with a padlock on their card and the street.
pub fn locked(tab: BrowserTab) -> List<Text> {
  party: List<Text> = ["Ada", "Bo", "Cy"]
  names = party[..tab.count(css(".lock"))].filter(
    name => tab.attribute("Lock {name}", "aria-pressed") == "true"
  )
  expect tab.texts(css(".name:has(.padlock)")).map(badge => Text(badge[2..])) == names
  for who, name in party {
    expect tab.count(css("#board .padlock.tint-{who}")) == names.count(other => other == name)
  }

  names
}
