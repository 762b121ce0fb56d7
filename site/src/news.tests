import test_tabs { BrowserTab, css, open_tab, role, wait }
import ./page_helpers { copied_sheet, open_plan, open_wired_hotel, shown_warnings }
import ./rules/helpers { given, subnet_for }
import ./rules/samples
import ./rules/separations { Separation }

with test_tabs

fn move(tab: BrowserTab, noun: Str, option: Str) {
  tab.click("Zones")
  tab.click("Zone for {noun}")
  tab.click(role(:option, option))
}

test "a move says what it has cut, and the bench blocks that" {
  tab = open_tab("/")
  move(tab, "the TV screens", each("Own zone", "Staff zone"))
  expect shown_warnings(tab) == [
    "This splits the TV screens from guests. Only fitted services will pass between them. “Casting to the TV” isn't fitted, and will stop working.",
  ]
  tab.click("Sheet and bench")
  tab.type("To", "TV screens")
  tab.type("Port", "8009")
  expect tab.texts(css(".stamp")) == ["Blocked"]
}

test "there's no warning for a device that was alone, stays put, arrives or is taken off the site" {
  tab = open_tab("/")
  for (noun, option) in [
    ("the door locks", "Own zone"),
    ("the printer", "Office zone"),
    ("the till", "Payments zone"),
    ("the till", "Not on site"),
  ] {
    move(tab, noun, option)
    expect tab.has_text("Zone for {noun}", option) and shown_warnings(tab).is_empty()
  }
}

test "a warning stays until she dismisses it or the network changes, here or in another tab" {
  set_time_limit(120s)
  tab = open_tab("/")
  move(tab, "the TV screens", "Own zone")
  wait(5m)
  expect shown_warnings(tab).size == 1
  match each("Got it", "Undo", "move back", "other tab") {
    "move back" => move(tab, "the TV screens", "Guest zone")
    "other tab" => move(open_tab("/"), "the TV screens", "Guest zone")
    button => tab.click(button)
  }

  expect shown_warnings(tab).is_empty()
  move(tab, "the TV screens", "Guest zone")
  move(tab, "the TV screens", "Own zone")
  expect shown_warnings(tab).size == 1
  move(tab, "the cameras", "Own zone")
  expect shown_warnings(tab) == [
    "This splits the cameras from the video recorder. Only fitted services will pass between them.",
  ]
}

test "a removal says what a zone leaves open, and the bench allows that" {
  tab = open_tab("/")
  tab.click("Services")
  tab.click("Remove Office printing")
  expect shown_warnings(tab)
    == ["The office PC and the front desk can still reach the printer inside the Office zone."]
  tab.click("Remove Key cards")
  expect shown_warnings(tab).is_empty()
  tab.click("Sheet and bench")
  tab.type("From", "Office PC")
  expect (tab.value("To"), tab.value("Port")) == ("printer", "631")
  expect tab.texts(css(".stamp")) == ["Allowed"]
}

test "it names only what's inside a zone, even if another service needs that too" {
  tab = open_tab("/")
  tab.click("Services")
  for button in ["Fit Shared files", "Fit Nightly backup", "Remove Nightly backup"] {
    tab.click(button)
  }

  expect shown_warnings(tab)
    == ["The office PC can still reach the file server inside the Office zone."]
  expect tab.is_visible("Shared rules stay for Shared files.")
}

test "a remedy says what its removal leaves open after its move, and doesn't repeat its cuts" {
  tab = open_tab("/")
  tab.type("Starting from", "Front desk")
  tab.type("Never reach", "Printer")
  tab.click("Declare")
  tab.click("Give the front desk its own zone and give up “Office printing”")
  expect shown_warnings(tab)
    == ["The office PC can still reach the printer inside the Office zone."]
}

test "on a phone, a warning has one button, which leaves its words the whole width" {
  tab = open_tab("/")
  tab.resize(390, 800)
  move(tab, "the TV screens", "Own zone")
  expect tab.texts(css("[data-kind=warning] button")) == ["Got it"]
  notice = tab.bounding_box(css("[data-kind=warning]"))
  expect tab.bounding_box(css("[data-kind=warning] > span")).width > notice.width - 40.0
}

test "a move names the numbers that it loses, and one Undo restores them" {
  tab = open_wired_hotel()
  before = copied_sheet(tab)
  move(tab, "the door locks", "Own zone")
  expect shown_warnings(tab) == [
    "The door locks lose 10.0.50.10-10.0.50.69. The Building zone loses VLAN 50 and 10.0.50.0/24.",
  ]
  expect not copied_sheet(tab).contains("10.0.50.")
  tab.click("Undo")
  expect shown_warnings(tab).is_empty() and copied_sheet(tab) == before
}

test "so does withdrawing the one separation that kept a device on site" {
  var plan = Plan(samples.blank.plan.network, [Separation { from: :guests, to: :till }])
  for number in [subnet_for(:own(:till), "10.0.0.0/30"), given(:till, "10.0.0.1")] {
    expect plan.enter(number) is none
  }

  tab = open_plan(plan)
  tab.click("Withdraw: Guests must never reach the till")
  expect shown_warnings(tab) == ["The till loses 10.0.0.1. The till's own zone loses 10.0.0.0/30."]
  tab.click("Undo")
  expect shown_warnings(tab).is_empty() and copied_sheet(tab).contains("ADDRESS till = 10.0.0.1")
}
