import test_tabs { css, open_tab }

with test_tabs

test "giving the printer its own zone lets guests print, and then rules out scanning" {
  tab = open_tab("/")
  tab.click("Services")
  tab.click("Why not? Guest printing")
  expect tab.texts(css(".choice strong")) == [
    "Give the printer its own zone",
    "Give the front desk its own zone",
    "Give up “Charge from the front desk”",
    "Fit “Printing by email” instead",
  ]
  expect tab.texts(css(".choice small"))[0] == "Cuts hop 2, then fits the service."
  tab.hover("Give up “Charge from the front desk”")
  expect tab.texts(css(".cut .numeral")) == ["3"]
  tab.click("Give the printer its own zone")
  expect tab.is_visible("Remove Guest printing") and tab.is_visible("Why not? Scan to the office")
  expect tab.count(css(".plate.tint-own")) == 1
}

test "an alternative is fitted in place of the part, and isn't offered twice" {
  tab = open_tab("/")
  tab.click("Services")
  tab.click("Why not? Guest printing")
  tab.click("Fit “Printing by email” instead")
  expect tab.is_visible("Remove Printing by email")
  tab.click("Why not? Guest printing")
  expect tab.count(css(".choice")) == 3
}

test "a waiting separation comes into force when she picks what to give up" {
  tab = open_tab("/")
  tab.type("Starting from", "Cameras")
  tab.click("Declare")
  tab.click("Give up “Footage archive”")
  expect tab.texts(css(".separation small")) == ["In force", "In force", "In force", "In force"]
  tab.click("Services")
  expect tab.count(css(".fitted")) == 9 and tab.is_visible("Why not? Footage archive")
}

test "with two routes, she can cut one at a time" {
  tab = open_tab("/")
  tab.click("Services")
  tab.click("Fit Cameras at the front desk")
  tab.click("Fit Video of forced doors")
  tab.click("Separations")
  tab.type("Starting from", "Front desk")
  tab.type("Never reach", "Video recorder")
  tab.click("Declare")
  tab.click("Give up “Cameras at the front desk”")
  expect tab.count(css(".separation.waiting")) == 1
  expect tab.texts(css(".device-name")) == ["Front desk", "Door locks", "Video recorder"]
  tab.click("Give up “Video of forced doors”")
  expect tab.count(css(".separation.waiting")) == 0
}

test "an alternative that's ruled out too isn't offered" {
  tab = open_tab("/")
  tab.type("Starting from", "Printer")
  tab.type("Never reach", "Cloud office")
  tab.click("Declare")
  tab.click("Trace the route for Guest printing")
  expect tab.count(css(".choice")) == 3
}
