import test_tabs { BrowserTab, css, open_tab, role, wait }

with test_tabs

fn move(tab: BrowserTab, noun: Str, option: Str) {
  tab.click("Zones")
  tab.click("Zone for {noun}")
  tab.click(role(:option, option))
}

fn shown_warnings(tab: BrowserTab) -> List<Text> {
  tab.texts(css("[data-kind=warning]")).map(text => text.replace(" Got it", ""))
}

test "a move says what it has cut, and the bench blocks that" {
  tab = open_tab("/")
  move(tab, "the TV screens", each("Own zone", "Staff zone"))
  expect shown_warnings(tab) == [
    "This splits the TV screens from guests. Only fitted services will pass between them. “Casting to the TV” isn't fitted, and will stop working.",
  ]
  tab.click("Sheet and bench")
  tab.type("To", "TV screens")
  tab.type("Port", "8009")
  expect tab.texts(css(".stamp")) == ["Blocked"]
}

test "there's no warning for a device that was alone, stays put, arrives or is taken off the site" {
  tab = open_tab("/")
  for (noun, option) in [
    ("the door locks", "Own zone"),
    ("the printer", "Office zone"),
    ("the till", "Payments zone"),
    ("the till", "Not on site"),
  ] {
    move(tab, noun, option)
    expect tab.has_text("Zone for {noun}", option) and shown_warnings(tab).is_empty()
  }
}

test "a warning stays until she dismisses it or the network changes, here or in another tab" {
  tab = open_tab("/")
  move(tab, "the TV screens", "Own zone")
  wait(5m)
  expect shown_warnings(tab).size == 1
  match each("Got it", "Undo", "move back", "other tab") {
    "move back" => move(tab, "the TV screens", "Guest zone")
    "other tab" => move(open_tab("/"), "the TV screens", "Guest zone")
    button => tab.click(button)
  }

  expect shown_warnings(tab).is_empty()
  move(tab, "the TV screens", "Guest zone")
  move(tab, "the TV screens", "Own zone")
  expect shown_warnings(tab).size == 1
  move(tab, "the cameras", "Own zone")
  expect shown_warnings(tab) == [
    "This splits the cameras from the video recorder. Only fitted services will pass between them.",
  ]
}

test "a removal says what a zone leaves open, and the bench allows that" {
  tab = open_tab("/")
  tab.click("Services")
  tab.click("Remove Office printing")
  expect shown_warnings(tab)
    == ["The office PC and the front desk can still reach the printer inside the Office zone."]
  tab.click("Remove Key cards")
  expect shown_warnings(tab).is_empty()
  tab.click("Sheet and bench")
  tab.type("From", "Office PC")
  expect (tab.value("To"), tab.value("Port")) == ("printer", "631")
  expect tab.texts(css(".stamp")) == ["Allowed"]
}

test "it names only what's inside a zone, even if another service needs that too" {
  tab = open_tab("/")
  tab.click("Services")
  for button in ["Fit Shared files", "Fit Nightly backup", "Remove Nightly backup"] {
    tab.click(button)
  }

  expect shown_warnings(tab)
    == ["The office PC can still reach the file server inside the Office zone."]
  expect tab.is_visible("Shared rules stay for Shared files.")
}

test "a remedy says what its removal leaves open after its move, and doesn't repeat its cuts" {
  tab = open_tab("/")
  tab.type("Starting from", "Front desk")
  tab.type("Never reach", "Printer")
  tab.click("Declare")
  tab.click("Give the front desk its own zone and give up “Office printing”")
  expect shown_warnings(tab)
    == ["The office PC can still reach the printer inside the Office zone."]
}

test "on a phone, a warning has one button, which leaves its words the whole width" {
  tab = open_tab("/")
  tab.resize(390, 800)
  move(tab, "the TV screens", "Own zone")
  expect tab.texts(css("[data-kind=warning] button")) == ["Got it"]
  notice = tab.bounding_box(css("[data-kind=warning]"))
  expect tab.bounding_box(css("[data-kind=warning] > span")).width > notice.width - 40.0
}
