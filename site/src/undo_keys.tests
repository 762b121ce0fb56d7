import json
import test_tabs { BrowserTab, css, open_tab }
import ./page_helpers {
  copied_sheet, enter, open_sample, open_wired_hotel, open_wired_zones, saved_desk, saved_site,
  use_chromium,
}
import ./rules/samples
import ./rules/sites { Site }

with test_tabs

const subnet = "Subnet for the Office zone"
const printer = "Address for the printer"

fn office_fields(tab: BrowserTab) -> List<Text> {
  devices = ["the printer", "the file server", "the office PC", "the front desk"]
  [tab.value(subnet)] + devices.map(noun => tab.value("Address for {noun}"))
}

const as_wired: List<Text> = ["10.0.20.0/24", "10.0.20.5", "10.0.20.6", "10.0.20.10", "10.0.20.11"]
const renumbered: List<Text> = ["10.0.21.0/24", "", "", "", ""]

test "in Sites, Ctrl+Z brings back a discarded site, which then opens under its own name" {
  set_time_limit(120s)
  tab = open_tab("/")
  use_chromium(tab)
  enter(tab, "Site name", "Seaview Inn")
  for button in ["Sites", "Open Corner Café", "Sites", "Discard Seaview Inn"] { tab.click(button) }
  for (key, rows) in [("ctrl+z", 1), ("ctrl+shift+z", 0), ("ctrl+z", 1)] {
    tab.press(key)
    expect tab.count(css(".set-aside")) == rows
  }

  tab.click("Reopen Seaview Inn")
  expect tab.value("Site name") == "Seaview Inn"
  tab.click("Site name")
  tab.press("tab")
  tab.click("Undo")
  expect tab.value("Site name") == "Corner Café" and saved_site(tab) == samples.cafe
  expect saved_desk(tab).set_aside.map(kept => kept.name) == ["Seaview Inn"]
}

test "in Sites, Ctrl+Z undoes a change of subnet, and its field shows that" {
  set_time_limit(120s)
  sample = copied_sheet(open_wired_hotel())
  tab = open_wired_zones()
  use_chromium(tab)
  enter(tab, subnet, "10.0.21.0/24")
  tab.click("Sites")
  tab.press("ctrl+z")
  tab.click("Close")
  expect office_fields(tab) == as_wired
  tab.click(subnet)
  tab.press("tab")
  expect copied_sheet(tab) == sample
}

test "Ctrl+Z takes back a stray key, and then undoes the change of subnet, addresses and all" {
  set_time_limit(120s)
  tab = open_wired_zones()
  use_chromium(tab)
  tab.type(subnet, "10.0.21.0/24")
  for key in ["tab", "1"] { tab.press(key) }
  expect tab.value(printer) == "1"
  tab.press("ctrl+z")
  expect office_fields(tab) == renumbered
  tab.press("ctrl+z")
  expect office_fields(tab) == as_wired and tab.is_focused(printer)
  tab.press("tab")
  expect saved_site(tab) == samples.wired_hotel and tab.is_enabled("Redo")
}

test "however often she presses Ctrl+Z, one site's old name never gets into another's" {
  set_time_limit(120s)
  tab = open_tab("/")
  use_chromium(tab)
  tab.click("Site name")
  for key in ["ctrl+a", "backspace"] { tab.press(key) }
  for letter in "Seaview Inn".chars {
    tab.press(if letter == ' ' { "space" } else { "{letter}" })
  }

  tab.press("enter")
  expect saved_site(tab).name == "Seaview Inn"
  for button in ["Sites", "Open Corner Café", "Services"] { tab.click(button) }
  enter(tab, "What it's for", "Rotas")
  expect tab.is_visible("Remove Rotas")
  field = each("What it's for", "Site name")
  tab.click(field)
  inn = Site { ..samples.hotel, name: "Seaview Inn" }
  for site in [samples.cafe, inn, samples.hotel, samples.hotel] {
    tab.press("ctrl+z")
    expect saved_site(tab) == site and tab.value("Site name") == site.name
    expect tab.is_focused(field)
  }
}

test "text that was taken back doesn't come back once another site is open" {
  set_time_limit(120s)
  tab = open_tab("/")
  use_chromium(tab)
  tab.type("Site name", "Seaview Inn")
  is_taken_back_first = each(true, false)
  if is_taken_back_first { tab.press("ctrl+z") }
  other = open_tab("/")
  open_sample(other, "Corner Café")
  for key in ["ctrl+shift+z", "ctrl+z", "ctrl+shift+z", "tab"] {
    tab.press(key)
    expect tab.value("Site name") == "Corner Café" and saved_site(tab) == samples.cafe
  }
}

test "Ctrl+Z takes back a correction, then the refused entry, and only then a step" {
  set_time_limit(120s)
  tab = open_wired_zones()
  use_chromium(tab)
  enter(tab, printer, "10.0.20.7")
  enter(tab, printer, "10.0.20.6")
  tab.press("0")
  for (text, refusals) in [("10.0.20.6", 1), ("10.0.20.7", 0), ("10.0.20.5", 0)] {
    tab.press("ctrl+z")
    expect (tab.value(printer), tab.count(css(".refused"))) == (text, refusals)
  }
}

test "while she's typing, Ctrl+Shift+Z redoes no step, and only brings back what she took back" {
  set_time_limit(120s)
  tab = open_wired_zones()
  use_chromium(tab)
  enter(tab, subnet, "10.0.21.0/24")
  tab.press("ctrl+z")
  for button in ["Sheet and bench", "By address"] { tab.click(button) }
  field = each("From address", "To address", "Site name")
  earlier = tab.value(field)
  tab.type(field, "10.0")
  for (key, text) in [("ctrl+shift+z", "10.0"), ("ctrl+z", earlier[..]), ("ctrl+y", "10.0")] {
    tab.press(key)
    expect tab.value(field) == text and saved_site(tab).plan == samples.wired_hotel.plan
  }
}

test "Ctrl+Shift+Z doesn't bring back a number that was typed before another tab changed site" {
  set_time_limit(120s)
  tab = open_wired_zones()
  use_chromium(tab)
  tab.type("Address for IT support", "198.51.100.9")
  other = open_tab("/")
  open_sample(other, "Corner Café")
  for key in ["ctrl+z", "ctrl+shift+z", "tab"] { tab.press(key) }
  expect tab.value("Address for IT support") == "" and saved_site(tab) == samples.cafe
}

test "text that was taken back doesn't come back in another site with the same plan" {
  tab = open_tab("/")
  tab.type("Site name", "Seaview Inn")
  tab.press("ctrl+z")
  twin = Site { ..samples.hotel, name: "Annex" }
  tab.store(:local, "site", json.encode(twin))
  tab.press("ctrl+shift+z")
  expect tab.value("Site name") == "Annex" and saved_site(tab) == twin
}

test "a refused entry can be taken back and brought back after she has renamed the site" {
  tab = open_wired_zones()
  enter(tab, printer, "10.0.20.6")
  enter(tab, "Site name", "Seaview Inn")
  tab.click(printer)
  for (key, text) in [("ctrl+z", "10.0.20.5"), ("ctrl+shift+z", "10.0.20.6")] {
    tab.press(key)
    expect tab.value(printer) == text
  }
}

test "once an exception is fitted and undone, Ctrl+Shift+Z redoes it and not her typing" {
  tab = open_tab("/")
  tab.click("Services")
  tab.type("What it's for", "Rotas")
  enter(tab, "Port", "9100")
  for (key, is_fitted) in [("ctrl+z", true), ("ctrl+z", false), ("ctrl+shift+z", true)] {
    tab.press(key)
    expect tab.value("Port") == "631" and tab.is_visible("Remove Rotas") == is_fitted
  }
}
