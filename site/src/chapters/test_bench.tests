import test_tabs { BrowserTab, css, open_tab, role }
import ../page_helpers {
  copied_sheet, enter, move, open_wired_hotel, open_wired_zones, shown_warnings, try_addresses,
}

with test_tabs

test "each sample connection gets the verdict and the rule that the sheet gives it" {
  tab = open_tab("/")
  tab.click("Sheet and bench")
  expect tab.texts(css(".sample")) == [
    "Guests → Payment terminals, tcp/443 BLOCK 1",
    "Camera vendor → Door locks, tcp/443 BLOCK 2",
    "Internet → Cameras, tcp/443 BLOCK 3",
    "Front desk → Door locks, tcp/4001 ALLOW 18",
    "Door locks → Front desk, tcp/4001 BLOCK 24",
    "Video recorder → File server, tcp/445 ALLOW 17",
    "File server → Video recorder, tcp/445 BLOCK 24",
    "Guests → Internet, tcp/443 ALLOW 4",
    "Guests → Internet, tcp/23 BLOCK 24",
  ]
  tab.click("Front desk → Door locks, tcp/4001 ALLOW 18")
  expect tab.texts(css(".stamp")) == ["Allowed"] and tab.texts(css(".marked")) == ["18"]
  expect tab.texts(css("#deciding-rule")) == ["Rule 18. For “Key cards”."]
  tab.type("Protocol", "udp")
  expect tab.texts(css(".stamp")) == ["Blocked"] and tab.texts(css(".marked")) == ["24"]
  expect tab.texts(css("#way-round")) == ["Another port is open between them."]
}

test "the bench's verdict follows the plan" {
  tab = open_tab("/")
  tab.click("Sheet and bench")
  expect tab.texts(css(".stamp")) == ["Blocked"]
  expect tab.texts(css("#way-round")) == ["There's no way round, even by hopping."]
  tab.click("Services")
  tab.click("Why not? Guest printing")
  tab.click("Give the printer its own zone")
  tab.click("Sheet and bench")
  expect tab.texts(css(".stamp")) == ["Allowed"]
  expect tab.texts(css("#deciding-rule")) == ["Rule 19. For “Guest printing”."]
}

test "a port that isn't one gets no verdict" {
  tab = open_tab("/")
  tab.click("Sheet and bench")
  for port in ["", "0", "65536", "ssh"] {
    tab.type("Port", port)
    expect tab.texts(css("#reading")) == ["Enter a port from 1 to 65535."]
    expect tab.count(css(".marked")) == 0
  }
}

test "a way round a blocked connection is pointed out, and can be made a separation" {
  tab = open_tab("/")
  tab.click("Sheet and bench")
  tab.type("From", "Cameras")
  expect tab.texts(css("#way-round"))
    == ["There's a way round: Cameras → Video recorder → File server → Printer."]
  tab.click("Keep them apart")
  expect tab.texts(css(".waiting strong")) == ["The cameras must never reach the printer"]
  expect tab.count(css(".exploded")) == 1
}

test "the sheet says why guests who may browse are blocked from the booking system" {
  tab = open_tab("/")
  tab.click("Sheet and bench")
  tab.type("To", "Booking system")
  tab.type("Port", "443")
  expect tab.texts(css(".stamp")) == ["Blocked"]
  expect tab.texts(css("tbody tr"))[3] == "4 ALLOW guests internet tcp/443 For “Guest Wi-Fi”."
  expect tab.texts(css(".zone-lines li"))
    .any(line => line.contains("internet =") and line.contains("booking-system"))
}

test "the bench says whose two addresses are, and gives the verdict and the rule" {
  set_time_limit(120s)
  tab = open_wired_hotel()
  (terminals, processor) = ("the payment terminals", "the card processor")
  cases: List<(Text, Text, List<Text>)> = [
    ("10.0.30.5", "203.0.113.63", [terminals, processor, "Allowed", "14"]),
    ("10.0.30.5", "203.0.113.64", [terminals, "the internet", "Blocked", "24"]),
    ("10.0.30.6", "203.0.113.63", ["a stranger in the Payments zone", processor, "Blocked", "24"]),
    ("10.0.9.255", "203.0.113.64", ["guests", "the internet", "Allowed", "4"]),
    ("10.0.9.255", "10.0.30.2", ["guests", terminals, "Blocked", "1"]),
    ("10.0.9.255", "192.168.1.1", ["guests", "unknown", "Blocked", "24"]),
    ("10.0.20.99", "10.0.20.5", ["a stranger in the Office zone", "the printer", "Allowed", "20"]),
    ("10.0.9.1", "10.0.9.2", ["guests", "guests", "Allowed", "19"]),
  ]

  for (from, to, answer) in cases { expect try_addresses(tab, from, to) == answer }
  expect tab.count(css(".note")) == 24 and tab.count(css("#missing")) == 0
}

test "anything but two different addresses and a port gets no verdict" {
  set_time_limit(120s)
  tab = open_wired_hotel()
  for (from, to, port, reason) in [
    ("10.0.9.1", "224.0.0.251", "443", "reserved"),
    ("10.0.20", "10.0.9.1", "443", "“10.0.20” isn't valid"),
    ("10.0.9.1", " 10.0.9.1", "443", "two different addresses"),
    ("10.0.9.01", "10.0.9.2", "443", "leading zero"),
    ("10.0.9.1", "", "443", "Enter two addresses"),
    ("10.0.9.1", "10.0.9.2", "0", "Enter a port"),
  ] {
    expect try_addresses(tab, from, to, port: port).is_empty()
      and tab.has_text(css("#reading"), reason)
  }

  tab.click("Guests → Internet, tcp/443 ALLOW 4")
  expect tab.value("From") == "guests" and tab.texts(css(".marked")) == ["4"]
}

test "a printer in its own zone is reached only at its new address, until it moves again" {
  set_time_limit(120s)
  tab = open_wired_hotel()
  for button in [
    "Services",
    "Why not? Guest printing",
    "Give the printer its own zone",
    "Sheet and bench",
  ] {
    tab.click(button)
  }

  expect tab.texts(css(".stamp, .marked")) == ["Allowed", "19"]
  expect try_addresses(tab, "10.0.9.1", "10.0.20.5", port: "631")
    == ["guests", "a stranger in the Office zone", "Blocked", "25"]

  tab.click("Zones")
  enter(tab, "VLAN for the printer's own zone", "60")
  enter(tab, "Subnet for the printer's own zone", "10.0.60.0/29")
  enter(tab, "Address for the printer", "10.0.60.2")
  expect try_addresses(tab, "10.0.9.1", "10.0.60.2", port: "631")
    == ["guests", "the printer", "Allowed", "19"]
  expect try_addresses(tab, "10.0.60.3", "10.0.60.2", port: "631")
    == ["a stranger in the printer's own zone", "the printer", "Allowed", "25"]
  expect tab.count(css(".note")) == 26 and tab.count(css("#missing")) == 0

  move(tab, "the printer", "Staff zone")
  expect shown_warnings(tab)
    == ["The printer loses 10.0.60.2. The printer's own zone loses VLAN 60 and 10.0.60.0/29."]
  enter(tab, "VLAN for the Staff zone", "60")
  expect copied_sheet(tab).lines().has("NET staff-zone = vlan 60")
}

test "the phones' numbers go with their service, and their carrier's stay" {
  set_time_limit(120s)
  tab = open_wired_hotel()
  for button in ["Services", "Fit Internet phones", "Sheet and bench"] { tab.click(button) }
  expect tab.texts(css("#missing")) == [
    "MISSING: a VLAN for the phones' own zone; a subnet for the phones' own zone; an address for the phones and the phone carrier. A firewall would take the phone carrier for the internet.",
  ]

  tab.click("Zones")
  enter(tab, "VLAN for the phones' own zone", "70")
  enter(tab, "Subnet for the phones' own zone", "10.0.70.0/24")
  enter(tab, "Address for the phones", "10.0.70.10")
  enter(tab, "Address for the phone carrier", "198.51.100.64/28")
  for button in ["Services", "Remove Internet phones"] { tab.click(button) }
  expect shown_warnings(tab)
    == ["The phones lose 10.0.70.10. The phones' own zone loses VLAN 70 and 10.0.70.0/24."]
  sheet = copied_sheet(tab)
  expect sheet.lines().has("ADDRESS phone-carrier = 198.51.100.64/28")
    and not sheet.contains("phones")
  expect try_addresses(tab, "198.51.100.65", "10.0.70.10")
    == ["the phone carrier", "unknown", "Blocked", "24"]
}

test "the bench says so when both ends are outside" {
  tab = open_wired_hotel()
  expect try_addresses(tab, "198.51.100.7", "8.8.8.8")
    == ["the camera vendor", "the internet", "Blocked", "24"]
  expect tab.is_visible(
    "Both ends are outside, so this only applies if it's sent through the site."
  )
}

test "a party with no address is taken for the internet, even across a separation in force" {
  tab = open_wired_zones()
  enter(tab, "Address for the camera vendor", "")
  tab.click("Separations")
  tab.type("Never reach", "Camera vendor")
  tab.click("Declare")
  expect tab.texts(css(".separation:last-child :is(strong, small)"))
    == ["Guests must never reach the camera vendor", "In force"]
  expect try_addresses(tab, "10.0.9.1", "198.51.100.7")
    == ["guests", "the internet", "Allowed", "5"]
  expect tab.texts(css("#missing")) == [
    "MISSING: an address for the camera vendor. A firewall would take the camera vendor for the internet.",
  ]
}
