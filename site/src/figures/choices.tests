import test_tabs { BrowserTab, css, open_tab, role, wait }
import ../page_helpers {
  ask_to_move_the_recorder, copied_sheet, enter, move, open_plan, open_sample, open_wired_hotel,
  open_wired_zones, saved_number, saved_site, shown_warnings, try_addresses, use_chromium,
}
import ../rules/helpers { link }
import ../rules/network { Network, tcp }
import ../rules/plan { Plan }
import ../rules/separations { Separation }

with test_tabs

test "giving the printer its own zone lets guests print, and then rules out scanning" {
  tab = open_tab("/")
  tab.click("Services")
  tab.click("Why not? Guest printing")
  expect tab.texts(css(".choice strong")) == [
    "Give the printer its own zone",
    "Give the front desk its own zone",
    "Give up “Charge from the front desk”",
    "Fit “Printing by email” instead",
  ]
  expect tab.texts(css(".choice small"))[0] == "Cuts hop 2, then fits the service."
  tab.hover("Give up “Charge from the front desk”")
  expect tab.texts(css(".cut .numeral")) == ["3"]
  tab.click("Give the printer its own zone")
  expect tab.is_visible("Remove Guest printing") and tab.is_visible("Why not? Scan to the office")
  expect tab.count(css(".plate.tint-own")) == 1
}

test "an alternative is fitted in place of the part, and isn't offered twice" {
  tab = open_tab("/")
  tab.click("Services")
  tab.click("Why not? Guest printing")
  tab.click("Fit “Printing by email” instead")
  expect tab.is_visible("Remove Printing by email")
  tab.click("Why not? Guest printing")
  expect tab.count(css(".choice")) == 3
}

test "a waiting separation comes into force when she picks what to give up" {
  tab = open_tab("/")
  tab.type("Starting from", "Cameras")
  tab.click("Declare")
  tab.click("Give up “Footage archive”")
  expect tab.texts(css(".separation small")) == ["In force", "In force", "In force", "In force"]
  tab.click("Services")
  expect tab.count(css(".fitted")) == 9 and tab.is_visible("Why not? Footage archive")
}

test "with two routes, she can cut one at a time" {
  tab = open_tab("/")
  tab.click("Services")
  tab.click("Fit Cameras at the front desk")
  tab.click("Fit Video of forced doors")
  tab.click("Separations")
  tab.type("Starting from", "Front desk")
  tab.type("Never reach", "Video recorder")
  tab.click("Declare")
  tab.click("Give up “Cameras at the front desk”")
  expect tab.count(css(".separation.waiting")) == 1
  expect tab.texts(css(".device-name")) == ["Front desk", "Door locks", "Video recorder"]
  tab.click("Give up “Video of forced doors”")
  expect tab.count(css(".separation.waiting")) == 0
}

test "an alternative that's ruled out too isn't offered" {
  tab = open_tab("/")
  tab.type("Starting from", "Printer")
  tab.type("Never reach", "Cloud office")
  tab.click("Declare")
  tab.click("Trace the route for Guest printing")
  expect tab.count(css(".choice")) == 3
}

const guests_from_till = Separation { from: :guests, to: :till }

test "a refused move is offered remedies that take three concessions" {
  office = Network {
    services: [link(:printer, :till), link(:office_pc, :till), link(:phones, :till)],
  }
    .with_device(:printer, :office)
    .with_device(:office_pc, :office)
    .with_device(:phones, :office)
  tab = open_plan(Plan(office, [guests_from_till]))
  move(tab, "guests", "Office zone Unavailable: see why")
  rest = "give the office PC its own zone and give the phones their own zone"
  expect tab.texts(css(".choice strong"))
    == ["Give the printer its own zone, {rest}", "Give up “printer to till”, {rest}"]
  expect not tab.has_text(css("#figure"), "nothing else that you give up would help")
  tab.click("Give the printer its own zone, {rest}")
  expect tab.has_text("Zone for guests", "Office zone")
  for noun in ["the printer", "the office PC", "the phones"] {
    expect tab.has_text("Zone for {noun}", "Own zone")
  }

  tab.click("Services")
  expect tab.count(css(".fitted")) == 3
}

test "two services with one name each have their own remedy" {
  editions =
    [link(:guests, :printer), link(:printer, :till)].map(it => Service { ..it, name: "Part" })
  tab = open_plan(Plan(Network { services: editions }, [guests_from_till]))
  tab.click("Resolve: Guests must never reach the till")
  expect tab.texts(css(".choice strong")) == ["Give up “Part”", "Give up “Part”"]
  tab.click(css(".choice:last-of-type"))
  tab.click("Services")
  expect tab.texts(css(".fitted .opening")) == ["Guests → Printer, tcp/443"]
}

const only_fitted = "Only fitted services will pass between them."

test "a remedy that moves a device says what it cuts, and one that moves none doesn't" {
  tab = open_tab("/")
  tab.click("Services")
  tab.click("Why not? Guest printing")
  printer = "This splits the printer from the file server, the office PC and the front desk. {only_fitted} “Scan to the office” isn't fitted, and will stop working."
  desk =
    "This splits the front desk from the printer, the file server and the office PC. {only_fitted}"
  expect tab.texts(css(".cuts"))
    == [printer, "{desk} “Shared files” isn't fitted, and will stop working."]
  expect tab.has_text("Give the printer its own zone", printer)
  expect tab.has_text("Give the front desk its own zone", desk)
  expect tab.attribute("Give the printer its own zone", "aria-description") == printer
  tab.click("Fit Shared files")
  expect tab.texts(css(".cuts")) == [printer, desk]
}

test "a refused move's remedies count that move too, and start from the zones as they are today" {
  tab = open_tab("/")
  move(tab, "guests", "Office zone Unavailable: see why")
  guests = "This splits guests from the TV screens."
  expect tab.texts(css(".choice strong"))
    == ["Give the front desk its own zone", "Give up “Charge from the front desk”"]
  expect tab.texts(css(".cuts")) == [
    "{guests} It also splits the front desk from the printer, the file server and the office PC. {only_fitted} “Casting to the TV” and “Shared files” aren't fitted, and will stop working.",
    "{guests} {only_fitted} “Casting to the TV” isn't fitted, and will stop working.",
  ]
}

test "a step that cuts one route says what else it cuts" {
  tab = open_tab("/")
  open_sample(tab, "Old Mill Hostel, as inherited")
  tab.click("Resolve: Guests must never reach the payment terminals")
  step = "Give the TV screens their own zone"
  expect tab.has_text(step, "then shows the next route.")
  expect tab.has_text(
    step,
    "This splits the TV screens from guests. {only_fitted} “Casting to the TV” isn't fitted, and will stop working.",
  )
}

test "a remedy names the numbers that it loses before she picks it, and one Undo restores them" {
  tab = open_wired_hotel()
  before = copied_sheet(tab)
  tab.click("Services")
  tab.click("Why not? Guest printing")
  expect tab.count(css(".choice")) == 4
  expect tab.texts(css(".cuts")).map(text => text.cut_text("working. ").1 else "")
    == ["The printer loses 10.0.20.5.", "The front desk loses 10.0.20.11."]
  tab.click("Give the printer its own zone")
  expect shown_warnings(tab).is_empty() and not copied_sheet(tab).contains("10.0.20.5")
  expect tab.texts(css("#missing")) == [
    "MISSING: a VLAN for the printer's own zone; a subnet for the printer's own zone; an address for the printer.",
  ]
  tab.click("Undo")
  expect copied_sheet(tab) == before and tab.count(css("#missing")) == 0
}

test "a step that gives up a device's last service names its numbers too" {
  printing = Service {
    name: "Printing",
    needs: [tcp(:guests, :printer, 1), tcp(:printer, :till, 1)],
  }

  services = [printing, link(:guests, :phones), link(:phones, :till)]
  var plan = Plan(Network { services }, [guests_from_till])
  expect plan.enter(:vlan(:own(:printer), 7)) is none
  tab = open_plan(plan)
  tab.click("Resolve: Guests must never reach the till")
  expect tab.has_text("Give up “Printing”", "then shows the next route.")
  expect tab.attribute("Give up “Printing”", "aria-description")
    == "The printer's own zone loses VLAN 7."
}

test "each remedy for a move gives the old and new addresses, and the device gets that one" {
  set_time_limit(120s)
  unnumbered = open_tab("/", browser: "other")
  move(unnumbered, "the video recorder", "Guest zone Unavailable: see why")
  tab = ask_to_move_the_recorder()
  offered = tab.texts(css(".choice strong"))
  expect offered.size == 5 and offered == unnumbered.texts(css(".choice strong"))

  goes = "The video recorder goes from 10.0.40.2 to 10.0.8.2."
  expect tab.has_text(
    "Give the file server its own zone",
    "{goes} The file server loses 10.0.20.6.",
  )
  for remedy in offered {
    expect tab.has_text(remedy, goes) and not tab.has_text(remedy, "loses 10.0.40.2")
    tab.click(remedy)
    expect tab.value("Address for the video recorder") == "10.0.8.2"
    tab.click("Undo")
    expect tab.value("Address for the video recorder") == "10.0.40.2"
    move(tab, "the video recorder", "Guest zone Unavailable: see why")
  }

  tab.click("Give up “Footage archive”")
  expect try_addresses(tab, "10.0.40.20", "10.0.8.2", port: "554")
    == ["the cameras", "the video recorder", "Allowed", "16"]
}

test "a place is kept only by the remedy that moves its holder away" {
  set_time_limit(120s)
  tab = open_wired_zones()
  enter(tab, "Address for guests", "10.0.8.200")
  enter(tab, "Address for the front desk", "10.0.20.200")
  move(tab, "guests", "Office zone Unavailable: see why")
  (rewire, give_up) = ("Give the front desk its own zone", "Give up “Charge from the front desk”")
  expect tab.texts(css(".cuts")).map(text => text.cut_text("working. ").1 else "") == [
    "Guests go from 10.0.8.200 to 10.0.20.200. The front desk loses 10.0.20.200.",
    "Guests lose 10.0.8.200.",
  ]

  (remedy, addresses) = each((rewire, ("10.0.20.200", "")), (give_up, ("", "10.0.20.200")))
  tab.click(remedy)
  expect (tab.value("Address for guests"), tab.value("Address for the front desk")) == addresses
}
