import test_tabs { BrowserTab, css, open_tab }
import ../page_helpers {
  copied_sheet, enter, open_from_file, open_sample, open_wired_hotel, open_wired_zones,
  saved_number, saved_site, shown_warnings, use_chromium,
}

with test_tabs

test "each zone with devices, each device on site and each named party has its fields" {
  tab = open_wired_zones()
  expect tab.texts(css(".box h3"))
    == ["Guest zone", "Office zone", "Payments zone", "Security zone", "Building zone", "Outside"]
  expect tab.count(css(".box input")) == 2 * 5 + 10 + 7
  expect tab.value("VLAN for the Payments zone") == "30"
  expect tab.value("Subnet for the Payments zone") == "10.0.30.0/28"
  expect tab.value("Address for the card processor") == "203.0.113.0/26, 203.0.113.200"
  expect tab.value("Address for IT support") == ""
}

test "a refusal changes nothing, says why and names what it clashes with" {
  set_time_limit(120s)
  tab = open_wired_zones()
  saved = tab.stored(:local, "site")
  (printer, vendor) = ("Address for the printer", "Address for the camera vendor")
  (vlan, subnet) = ("VLAN for the Building zone", "Subnet for the Building zone")
  office = "The Office zone is 10.0.20.0/24, so its devices go from 10.0.20.1 to 10.0.20.254."
  private = "is or includes a private address, which an outside party can't have."
  one_range = "A device takes one address, or one range written first-last."
  refusals: List<(Text, Text, Text)> = [
    (printer, "10.0.20.64/28", one_range),
    (printer, "10.0.20.7, 10.0.20.8", one_range),
    (printer, "10.0.20.6", "That clashes with the file server (10.0.20.6)."),
    (printer, "10.0.20.255", office),
    (printer, "10.0.21.5", office),
    (
      printer,
      "10.0.20.07",
      "“10.0.20.07” has a leading zero, which some firewalls read as another number.",
    ),
    (printer, "10.0.20.9-10.0.20.7", "“10.0.20.9-10.0.20.7” ends before it starts."),
    (vlan, "20", "That clashes with the Office zone (VLAN 20)."),
    (vlan, "4095", "A VLAN is a whole number from 1 to 4094."),
    (vlan, "0", "A VLAN is a whole number from 1 to 4094."),
    (subnet, "10.0.50.0/31", "A zone takes a subnet from /8 to /30, such as 10.0.20.0/24."),
    (subnet, "10.0.50.0/33", "“10.0.50.0/33” needs a length after its slash, such as /24."),
    (subnet, "10.0.10.0/24", "That clashes with the Guest zone (10.0.8.0/22)."),
    (
      subnet,
      "10.0.16.0/20",
      "That clashes with the Office zone (10.0.20.0/24) and the Payments zone (10.0.30.0/28).",
    ),
    (
      subnet,
      "10.0.50.1/24",
      "“10.0.50.1/24” isn't written from the subnet's first address, as 10.0.50.0/24 is.",
    ),
    (
      subnet,
      "172.32.0.0/24",
      "A zone's subnet has to be private. The private blocks are 10.0.0.0/8, 172.16.0.0/12 and 192.168.0.0/16.",
    ),
    (
      vendor,
      "203.0.113.192/28",
      "That clashes with the card processor (203.0.113.0/26, 203.0.113.200).",
    ),
    (vendor, "10.9.9.9", "10.9.9.9 {private}"),
    (vendor, "8.0.0.0/6", "8.0.0.0/6 {private}"),
    (vendor, "1.1.1.1,", "A comma needs an entry on each side."),
    (
      "Address for IT support",
      "127.0.0.1",
      "“127.0.0.1” is or includes a reserved address. Those begin 0, 127, 169.254, or 224 and up.",
    ),
  ]

  for (field, text, reason) in refusals {
    enter(tab, field, text)
    expect tab.texts(css(".refused")) == ["{reason} Nothing has changed."]
    expect tab.value(field) == text and tab.attribute(field, "aria-invalid") == "true"
    expect tab.stored(:local, "site") == saved
  }
}

test "a refused entry gives way to the saved one, and is reported if she has turned the page" {
  tab = open_wired_zones()
  field = "Address for the printer"
  enter(tab, field, "10.0.20.6")
  tab.press("escape")
  expect tab.value(field) == "10.0.20.5" and tab.count(css(".refused")) == 0

  enter(tab, field, "10.0.20.6")
  other = open_tab("/")
  other.click("Zones")
  enter(other, "Address for the file server", "")
  expect tab.value(field) == "10.0.20.5" and tab.count(css(".refused")) == 0

  tab.type(field, "10.0.20.10")
  expect copied_sheet(tab).contains("ADDRESS printer = 10.0.20.5")
  expect tab.is_visible(
    "Address for the printer is unchanged. That clashes with the office PC (10.0.20.10)."
  )
}

test "Escape and a reload each drop a number that's still being typed" {
  tab = open_wired_zones()
  (subnet, printer) = ("Subnet for the Office zone", "Address for the printer")
  tab.type(subnet, "10.0.21.0/24")
  for key in ["escape", "tab"] { tab.press(key) }
  expect (tab.value(subnet), tab.value(printer)) == ("10.0.20.0/24", "10.0.20.5")
  expect tab.count(css(".toast")) == 0

  tab.type(printer, "10.0.20.50")
  tab.reload()
  tab.click("Zones")
  expect tab.value(printer) == "10.0.20.5"
}

test "a number that's still being typed is saved into the site that another tab has changed to" {
  tab = open_wired_zones()
  tab.type("Address for IT support", "198.51.100.9")
  other = open_tab("/")
  open_sample(other, "Corner Café")
  tab.click(css("h1"))
  expect saved_site(tab).name == "Corner Café"
  expect saved_number(tab, :addresses(:it_support)) == "198.51.100.9"
}

test "two tabs can't give one address to two devices" {
  (first, second) = (open_wired_zones(), open_tab("/"))
  second.click("Zones")
  first.type("Address for the printer", "10.0.20.7")
  enter(second, "Address for the office PC", "10.0.20.7")
  first.press("enter")
  expect first.has_text(css(".refused"), "the office PC (10.0.20.7)")
}

test "a changed or cleared subnet names the addresses that it loses, and is one step to undo" {
  tab = open_wired_zones()
  enter(tab, "Subnet for the Office zone", "10.0.20.0/23")
  expect shown_warnings(tab).is_empty() and tab.value("Address for the office PC") == "10.0.20.10"
  enter(tab, "Subnet for the Office zone", "10.0.20.0/29")
  expect shown_warnings(tab) == ["The office PC loses 10.0.20.10. The front desk loses 10.0.20.11."]
  expect tab.value("Address for the office PC") == ""
  expect tab.value("Address for the file server") == "10.0.20.6"

  enter(tab, "Subnet for the Payments zone", each("10.0.30.0/30", ""))
  expect shown_warnings(tab) == ["The payment terminals lose 10.0.30.2-10.0.30.5."]
  if each(true, false) { tab.click("Undo") } else { tab.press("ctrl+z") }
  expect tab.value("Subnet for the Payments zone") == "10.0.30.0/28"
  expect tab.value("Address for the payment terminals") == "10.0.30.2-10.0.30.5"
  expect shown_warnings(tab).is_empty()
}

test "a changed subnet renumbers nothing, and its field keeps the focus and isn't refused" {
  tab = open_wired_zones()
  field = "Subnet for the Office zone"
  enter(tab, field, "10.0.21.0/24")
  expect shown_warnings(tab) == [
    "The printer loses 10.0.20.5. The file server loses 10.0.20.6. The office PC loses 10.0.20.10. The front desk loses 10.0.20.11.",
  ]
  for noun in ["the printer", "the file server", "the office PC", "the front desk"] {
    expect tab.value("Address for {noun}") == ""
  }

  expect tab.is_focused(field) and tab.attribute(field, "aria-invalid") != "true"
}

test "an address needs its subnet first, and an entry that changes nothing is no step to undo" {
  tab = open_tab("/")
  tab.click("Zones")
  enter(tab, "Address for the printer", "10.0.20.5")
  expect tab.texts(css(".refused")) == ["Give the Office zone a subnet first. Nothing has changed."]
  enter(tab, "Address for the printer", " ")
  expect tab.is_disabled("Undo") and tab.count(css(".refused")) == 0
}

test "a number is kept past a reload, a change of site and a file, unless the file breaks a rule" {
  set_time_limit(120s)
  tab = open_wired_zones()
  tab.type("Address for the printer", "10.0.20.7")
  tab.click("Services")
  tab.reload()
  sheet = copied_sheet(tab)
  expect sheet.contains("ADDRESS printer = 10.0.20.7\n")

  for button in ["Sites", "Open Corner Café", "Sites", "Reopen Harbor View Hotel, as wired"] {
    tab.click(button)
  }

  expect copied_sheet(tab) == sheet

  for button in ["Sites", "Save to a file", "Open Corner Café", "Sites"] { tab.click(button) }
  file = tab.downloads()[0].text()
  open_from_file(tab, "edited.json", file.replace("10.0.20.7", "10.0.20.6"))
  expect tab.is_visible("That file isn't a saved site, so nothing has changed.")
  expect tab.value("Site name") == "Corner Café"
  open_from_file(tab, "saved.json", file)
  expect copied_sheet(tab) == sheet
}

test "an entry is saved when she goes to the next field, but not when she goes to another window" {
  set_time_limit(120s)
  tab = open_wired_zones()
  use_chromium(tab)
  tab.resize(390, 800)
  expect not tab.overflows_horizontally(css("html"))
  tab.type("Subnet for the Office zone", "")
  tab.fire_event("Subnet for the Office zone", "blur")
  expect tab.value("Address for the printer") == "10.0.20.5"
  tab.type("Subnet for the Office zone", "10.0.20.8/29")
  tab.press("tab")
  expect tab.is_focused("Address for the printer") and tab.value("Address for the printer") == ""
}

test "no amount of poking about breaks a site with numbers" {
  set_time_limit(120s)
  tab = open_wired_hotel()
  chapter = each("Zones", "Sheet and bench")
  tab.click(chapter)
  if chapter != "Zones" { tab.click("By address") }
  tab.run_random_steps(40)
}
