// What the page does with saved text that has been damaged.
import test_tabs { BrowserTab, css, open_blank_tab }
import ./page_helpers { aim, heading_of }

with test_tabs

fn open_on(saved: Str) -> BrowserTab {
  tab = open_blank_tab()
  tab.store(:local, "progress", saved)
  tab.visit("/?crossing=1")
  tab
}

fn stars_of(tab: BrowserTab, number: Int) -> Int {
  tab.count(css("nav button:nth-child({number}) .won"))
}

fn notices(tab: BrowserTab) -> List<Text> { tab.texts(css("[data-kind]")) }

fn notice_for(names: Str) -> Text {
  "Some of your saved progress for {names} couldn't be read. The rest has been kept."
}

const second_is_damaged = `{"attempts":{"After You":{"plan":"70.walk","stars":3},`
  + `"Mind Your Pace":{"plan":"318.hurry","stars":7}}}`

test "a damaged entry costs only its own crossing, which a notice names" {
  tab = open_on(second_is_damaged)
  expect stars_of(tab, 1) == 3 and heading_of(tab, "Ada") == "70"
  expect notices(tab) == [notice_for("Mind Your Pace")]
  tab.click("Crossing 2")
  expect stars_of(tab, 2) == 0 and heading_of(tab, "Ada") == "315"

  aim(tab, "Ada", "300")
  tab.reload()
  expect heading_of(tab, "Ada") == "300" and notices(tab).is_empty()
  tab.click("Crossing 1")
  expect stars_of(tab, 1) == 3 and heading_of(tab, "Ada") == "70"
  expect tab.stored(:local, "progress.unread") == second_is_damaged
}

test "if none of the text can be read, the game starts afresh and says so" {
  saved = each("nonsense", "", "null", `{"attempts":[]}`)
  tab = open_on(saved)
  expect notices(tab) == ["Your saved progress couldn't be read, so the game starts afresh."]
  expect stars_of(tab, 1) == 0 and heading_of(tab, "Ada") == "45"
  aim(tab, "Ada", "10")
  expect tab.stored(:local, "progress.unread") == saved
}
