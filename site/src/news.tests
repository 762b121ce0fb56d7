import test_tabs { css, open_tab, wait }
import ./page_helpers {
  copied_sheet, enter, move, open_plan, open_wired_hotel, shown_warnings, try_addresses,
}
import ./rules/helpers { entered, given, subnet_for }
import ./rules/samples
import ./rules/separations { Separation }

with test_tabs

test "a move says what it has cut, and the bench blocks that" {
  tab = open_tab("/")
  move(tab, "the TV screens", each("Own zone", "Staff zone"))
  expect shown_warnings(tab) == [
    "This splits the TV screens from guests. Only fitted services will pass between them. “Casting to the TV” isn't fitted, and will stop working.",
  ]
  tab.click("Sheet and bench")
  tab.type("To", "TV screens")
  tab.type("Port", "8009")
  expect tab.texts(css(".stamp")) == ["Blocked"]
}

test "there's no warning for a device that was alone, stays put, arrives or is taken off the site" {
  tab = open_tab("/")
  for (noun, option) in [
    ("the door locks", "Own zone"),
    ("the printer", "Office zone"),
    ("the till", "Payments zone"),
    ("the till", "Not on site"),
  ] {
    move(tab, noun, option)
    expect tab.has_text("Zone for {noun}", option) and shown_warnings(tab).is_empty()
  }
}

test "a warning stays until she dismisses it or the network changes, here or in another tab" {
  set_time_limit(120s)
  tab = open_tab("/")
  move(tab, "the TV screens", "Own zone")
  wait(5m)
  expect shown_warnings(tab).size == 1
  match each("Got it", "Undo", "move back", "other tab") {
    "move back" => move(tab, "the TV screens", "Guest zone")
    "other tab" => move(open_tab("/"), "the TV screens", "Guest zone")
    button => tab.click(button)
  }

  expect shown_warnings(tab).is_empty()
  move(tab, "the TV screens", "Guest zone")
  move(tab, "the TV screens", "Own zone")
  expect shown_warnings(tab).size == 1
  move(tab, "the cameras", "Own zone")
  expect shown_warnings(tab) == [
    "This splits the cameras from the video recorder. Only fitted services will pass between them.",
  ]
}

test "a removal says what a zone leaves open, and the bench allows that" {
  tab = open_tab("/")
  tab.click("Services")
  tab.click("Remove Office printing")
  expect shown_warnings(tab)
    == ["The office PC and the front desk can still reach the printer inside the Office zone."]
  tab.click("Remove Key cards")
  expect shown_warnings(tab).is_empty()
  tab.click("Sheet and bench")
  tab.type("From", "Office PC")
  expect (tab.value("To"), tab.value("Port")) == ("printer", "631")
  expect tab.texts(css(".stamp")) == ["Allowed"]
}

test "a removal names only what's inside a zone, even if another service needs that too" {
  tab = open_tab("/")
  tab.click("Services")
  for button in ["Fit Shared files", "Fit Nightly backup", "Remove Nightly backup"] {
    tab.click(button)
  }

  expect shown_warnings(tab)
    == ["The office PC can still reach the file server inside the Office zone."]
  expect tab.is_visible("Shared rules stay for Shared files.")
}

test "a removal doesn't say that a wider rule still lets its party in" {
  tab = open_tab("/")
  for title in tab.texts(css(".separation strong")) { tab.click("Withdraw: {title}") }
  expect tab.count(css(".separation")) == 0
  tab.click("Services")
  for part in ["Camera vendor login", "Cameras from anywhere"] { tab.click("Fit {part}") }
  tab.click("Remove Camera vendor login")
  expect shown_warnings(tab).is_empty()
  tab.click("Sheet and bench")
  tab.type("From", "Camera vendor")
  tab.type("To", "Video recorder")
  tab.type("Port", "443")
  expect tab.texts(css(".stamp, #deciding-rule"))
    == ["Allowed", "Rule 16. For “Cameras from anywhere”."]
}

test "a remedy says what its removal leaves open after its move, and doesn't repeat its cuts" {
  tab = open_tab("/")
  tab.type("Starting from", "Front desk")
  tab.type("Never reach", "Printer")
  tab.click("Declare")
  tab.click("Give the front desk its own zone and give up “Office printing”")
  expect shown_warnings(tab)
    == ["The office PC can still reach the printer inside the Office zone."]
}

test "on a phone, a warning has one button, which leaves its words the whole width" {
  tab = open_tab("/")
  tab.resize(390, 800)
  move(tab, "the TV screens", "Own zone")
  expect tab.texts(css("[data-kind=warning] button")) == ["Got it"]
  notice = tab.bounding_box(css("[data-kind=warning]"))
  expect tab.bounding_box(css("[data-kind=warning] > span")).width > notice.width - 40.0
}

test "a move names the numbers that it loses, and one Undo restores them" {
  tab = open_wired_hotel()
  before = copied_sheet(tab)
  move(tab, "the door locks", "Own zone")
  expect shown_warnings(tab) == [
    "The door locks lose 10.0.50.10-10.0.50.69. The Building zone loses VLAN 50 and 10.0.50.0/24.",
  ]
  expect not copied_sheet(tab).contains("10.0.50.")
  tab.click("Undo")
  expect shown_warnings(tab).is_empty() and copied_sheet(tab) == before
}

test "withdrawing the one separation that kept a device on site names the numbers that it loses" {
  plan = Plan(samples.blank.plan.network, [Separation { from: :guests, to: :till }])
  tab = open_plan(entered(plan, [subnet_for(:own(:till), "10.0.0.0/30"), given(:till, "10.0.0.1")]))
  tab.click("Withdraw: Guests must never reach the till")
  expect shown_warnings(tab) == ["The till loses 10.0.0.1. The till's own zone loses 10.0.0.0/30."]
  tab.click("Undo")
  expect shown_warnings(tab).is_empty() and copied_sheet(tab).contains("ADDRESS till = 10.0.0.1")
}

test "a moved device keeps its place, on the sheet and the bench, through Undo and a reload" {
  set_time_limit(120s)
  tab = open_wired_hotel()
  before = copied_sheet(tab)
  move(tab, "the printer", "Security zone")
  expect shown_warnings(tab) == [
    "This splits the printer from the file server, the office PC and the front desk. Only fitted services will pass between them. “Scan to the office” isn't fitted, and will stop working. The printer goes from 10.0.20.5 to 10.0.40.5.",
  ]
  after = copied_sheet(tab)
  expect after.lines().has("ADDRESS printer = 10.0.40.5") and not after.contains("MISSING")
  expect try_addresses(tab, "10.0.20.10", "10.0.40.5", port: "631")
    == ["the office PC", "the printer", "Allowed", "11"]
  expect try_addresses(tab, "10.0.20.10", "10.0.20.5", port: "631")[1]
    == "a stranger in the Office zone"

  tab.click("Undo")
  expect shown_warnings(tab).is_empty() and copied_sheet(tab) == before
  tab.click("Redo")
  tab.reload()
  expect copied_sheet(tab) == after
}

test "a range keeps its place and its length, though the subnet that it leaves is lost" {
  set_time_limit(120s)
  tab = open_wired_hotel()
  before = copied_sheet(tab)
  move(tab, "the payment terminals", "Building zone")
  expect shown_warnings(tab) == [
    "The payment terminals go from 10.0.30.2-10.0.30.5 to 10.0.50.2-10.0.50.5. The Payments zone loses VLAN 30 and 10.0.30.0/28.",
  ]
  expect try_addresses(tab, "10.0.50.5", "203.0.113.63")
    == ["the payment terminals", "the card processor", "Allowed", "14"]
  tab.click("Undo")
  expect copied_sheet(tab) == before
}

test "she can change a moved device's new address, and its next move starts from there" {
  set_time_limit(120s)
  tab = open_wired_hotel()
  move(tab, "the staff tablets", "Staff zone")
  enter(tab, "Subnet for the Staff zone", "10.0.70.64/26")
  move(tab, "the printer", "Staff zone")
  expect tab.value("Address for the printer") == "10.0.70.69"
  enter(tab, "Address for the printer", "10.0.70.71")
  expect shown_warnings(tab).is_empty()
  move(tab, "the printer", "Office zone")
  expect tab.value("Address for the printer") == "10.0.20.7"
  expect shown_warnings(tab)[0].ends_with(" The printer goes from 10.0.70.71 to 10.0.20.7.")
}

test "a move to a zone with no subnet loses the address for good, and none is made up" {
  set_time_limit(120s)
  tab = open_wired_hotel()
  move(tab, "the printer", "Staff zone")
  expect shown_warnings(tab)[0].ends_with("will stop working. The printer loses 10.0.20.5.")
  enter(tab, "Subnet for the Staff zone", "10.0.70.0/24")
  expect tab.value("Address for the printer") == ""
  move(tab, "the staff tablets", "Office zone")
  expect tab.value("Address for the staff tablets") == "" and shown_warnings(tab).is_empty()
}

test "a move is still made if the place is taken or doesn't fit, and names the address as lost" {
  set_time_limit(120s)
  tab = open_wired_hotel()
  address = each("10.0.20.5", "10.0.20.15")
  tab.click("Zones")
  enter(tab, "Address for the printer", address)
  before = copied_sheet(tab)
  move(tab, "the printer", "Payments zone")
  expect shown_warnings(tab)[0].ends_with("will stop working. The printer loses {address}.")
  expect tab.has_text("Zone for the printer", "Payments zone")
  expect tab.value("Address for the printer") == ""
  expect tab.value("Address for the payment terminals") == "10.0.30.2-10.0.30.5"
  tab.click("Undo")
  expect copied_sheet(tab) == before
}
