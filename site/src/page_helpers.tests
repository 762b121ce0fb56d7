// Steps that the tests of several chapters take.
import json
import test_tabs { BrowserTab, css, open_tab, role }
import ./rules/desk { Desk }
import ./rules/numbers { Slot, number_in }
import ./rules/plan { Plan }
import ./rules/sites { Site }
import ./wording { written }

// Moves the test to Chromium, for its real focus, order of events and undo of text. A question
// about the layout does that, since the simulated browser has none.
pub fn use_chromium(tab: BrowserTab) { expect not tab.overflows_horizontally(css("html")) }

pub fn open_sample(tab: BrowserTab, name: Str) {
  tab.click("Sites")
  tab.click("Open {name}")
}

pub fn open_wired_hotel() -> BrowserTab {
  tab = open_tab("/")
  open_sample(tab, "Harbor View Hotel, as wired")
  tab
}

pub fn open_wired_zones() -> BrowserTab {
  tab = open_wired_hotel()
  tab.click("Zones")
  tab
}

// The site comes as if from another tab, so a chapter that's already showing has to follow it.
pub fn open_site(site: Site, chapter: Str? = none) -> BrowserTab {
  tab = open_tab("/")
  if chapter is some(title) { tab.click(title) }
  tab.store(:local, "site", json.encode(site))
  tab
}

pub fn open_plan(plan: Plan, chapter: Str? = none) -> BrowserTab {
  open_site(Site { name: "Inn", plan }, chapter: chapter)
}

// The Sites dialog has to be showing.
pub fn open_from_file(tab: BrowserTab, name: Str, contents: [u8]) {
  tab.add_file(name, "application/json", contents)
  tab.type(css("input[type=file]"), name)
}

pub fn saved_desk(tab: BrowserTab) -> Desk {
  json.try_decode<Desk>(tab.stored(:local, "site") else "") else panic("no site is saved")
}

pub fn saved_site(tab: BrowserTab) -> Site { saved_desk(tab).current() }

pub fn saved_number(tab: BrowserTab, slot: Slot) -> Text {
  number_in(saved_site(tab).plan.numbers, slot).map(written) else ""
}

pub fn shown_warnings(tab: BrowserTab) -> List<Text> {
  tab.texts(css("[data-kind=warning] > span"))
}

pub fn copied_sheet(tab: BrowserTab) -> Text {
  tab.click("Sheet and bench")
  tab.click("Copy")
  tab.copied() else panic("nothing was copied")
}

pub fn enter(tab: BrowserTab, field: Str, text: Str) {
  tab.type(field, text)
  tab.press("enter")
}

pub fn move(tab: BrowserTab, noun: Str, option: Str) {
  tab.click("Zones")
  tab.click("Zone for {noun}")
  tab.click(role(:option, option))
}

pub fn ask_to_move_the_recorder() -> BrowserTab {
  tab = open_wired_hotel()
  move(tab, "the video recorder", "Guest zone Unavailable: see why")
  tab
}

// Returns whose each address is, the verdict and the rule that's marked on the sheet.
pub fn try_addresses(tab: BrowserTab, from: Str, to: Str, port: Str = "443") -> List<Text> {
  for button in ["Sheet and bench", "By address"] { tab.click(button) }
  tab.type("From address", from)
  tab.type("To address", to)
  tab.type("Port", port)
  marked = tab.texts(css(".marked"))
  expect tab.texts(css("#deciding-rule strong")) == marked.map(number => "Rule {number}.")
  tab.texts(css(".whose strong, .stamp")) + marked
}
