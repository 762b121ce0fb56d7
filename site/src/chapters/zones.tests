import test_tabs { css, open_tab, role }
import ../page_helpers { move, saved_site }
import ../rules/samples

with test_tabs

test "a zone that would complete a route is unavailable, and choosing it shows why" {
  tab = open_tab("/")
  tab.click("Zones")
  tab.click("Zone for the TV screens")
  expect tab.count(css(".refusal")) == 0
  tab.press("escape")
  tab.click("Zone for guests")
  expect tab.texts(role(:option)).filter(option => option.contains("Unavailable")) == [
    "Office zone Unavailable: see why",
    "Payments zone Unavailable: see why",
    "Security zone Unavailable: see why",
  ]
  tab.click(role(:option, "Office zone Unavailable: see why"))
  expect tab.has_text("Zone for guests", "Guest zone")
  expect tab.texts(css(".callouts p"))[0]
    == "Both would be in the Office zone, with no firewall between them."
  expect tab.texts(css(".zone-name")) == ["Office zone", "Payments zone"]
  tab.click("Give the front desk its own zone")
  expect tab.has_text("Zone for guests", "Office zone")
  expect tab.has_text("Zone for the front desk", "Own zone")
}

test "a device can be added and taken off again, unless something uses it" {
  tab = open_tab("/")
  move(tab, "the till", "Payments zone")
  expect tab.count(css(".seat")) == 15
  move(tab, "the till", "Not on site")
  expect tab.count(css(".seat")) == 14
  tab.click("Zone for the printer")
  expect tab.is_disabled(role(:option, "Not on site (in use)"))
}

test "a device goes to the zone that she picks, and nothing else changes" {
  tab = open_tab("/")
  tab.click("Zones")
  var expected = copy samples.hotel.plan.network
  tab.click("Zone for the phones")
  for zone in Zone.all {
    tab.click(role(:option, zone.label))
    expected.zones[:phones] = zone
    expect saved_site(tab).plan.network == expected
    tab.click("Zone for the phones")
    expect tab.texts(css("[role=option][aria-selected=true]")) == [zone.label]
  }
}
