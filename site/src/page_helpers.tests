// Steps that the page tests share.
import test_tabs { BrowserTab, becomes_true, css, open_blank_tab, open_tab }
import ./cast
import ./puzzles

pub fn open_crossing(number: Int) -> BrowserTab {
  tab = open_tab("/")
  tab.click("Crossing {number}")
  tab
}

// Opens the page in a browser that already has this text saved.
pub fn open_on(saved: Str, address: Str = "/?crossing=1") -> BrowserTab {
  tab = open_blank_tab()
  tab.store(:local, "progress", saved)
  tab.visit(address)
  tab
}

pub fn open_sized(address: Str, width: Int, height: Int, has_touch: Bool = true) -> BrowserTab {
  tab = open_blank_tab()
  if has_touch { tab.add_touch_screen() }
  tab.resize(width, height)
  tab.visit(address)
  tab
}

// Slides a finger from the middle of the target, until it's this far below the top of the window.
pub fn swipe(tab: BrowserTab, target: Str, to_y: F64) {
  // A disabled control isn't something that a test can aim at, so this aims at the page.
  (page, box) = (tab.bounding_box(css(".page")), tab.bounding_box(target))
  x = box.x + box.width / 2.0 - page.x
  tab.finger_down(css(".page"), x, box.y + box.height / 2.0 - page.y)
  tab.finger_move(css(".page"), x, to_y - page.y)
  tab.finger_up()
}

pub fn picked(tab: BrowserTab) -> List<Text> { tab.texts(css(".name[aria-pressed=true]")) }

pub fn heading_field(name: Str) -> Text { "{name}'s heading, in degrees from north" }

pub fn heading_of(tab: BrowserTab, name: Str) -> Text { tab.value(heading_field(name)) }

// The plan on show, as a link would have it.
pub fn plan_of(tab: BrowserTab) -> Text {
  paces = tab.texts(css(".segmented [aria-pressed=true]"))
  List
    .filled_by(paces.size, who => {
      "{heading_of(tab, ["Ada", "Bo", "Cy"][who])}.{paces[who].lower_ascii()}"
    })
    .join("-")
}

pub fn aim(tab: BrowserTab, name: Str, heading: Str) {
  tab.type(heading_field(name), heading)
  tab.press("enter")
}

// Moves the pointer to a place on the street, in millimeters from the middle.
pub fn point_to(tab: BrowserTab, x: F64, y: F64) { tab.point_at(css("#board"), x, y) }

pub fn follow_solution(tab: BrowserTab, number: Int) {
  solution = puzzles.all[number - 1].solution()
  for who, wanted in solution {
    name = cast.person(who, solution.size).name
    aim(tab, name, "{wanted.heading}")
    tab.click("{wanted.pace.label}, {name}")
  }
}

pub fn ask_hint(tab: BrowserTab, name: Str) {
  tab.click("Hint for {name}")
  expect becomes_true(1s, () => not tab.is_visible("Looking…"))
}

pub fn run_to_end(tab: BrowserTab) {
  tab.click("Release")
  tab.click("Skip to the end")
}
