import test_tabs { css, open_tab }

with test_tabs

test "the hotel's catalog rules out just the parts that would complete a route" {
  tab = open_tab("/")
  tab.click("Services")
  expect tab.texts(css(".unavailable strong"))
    == ["Guest printing", "Bill on the TV", "Camera vendor login", "Cameras from anywhere"]
  expect tab.texts(css(".reason"))[2]
    == "Unavailable: the camera vendor could reach the door locks."
  tab.click("Why not? Guest printing")
  expect tab.texts(css("#tally"))[0].starts_with("10 fitted, 4 unavailable.")
}

test "removing one link of a chain frees another, which then rules out the first" {
  tab = open_tab("/")
  tab.click("Services")
  tab.click("Remove Footage archive")
  expect tab.is_visible("Now available: Camera vendor login.")
  tab.click("Fit Camera vendor login")
  expect tab.is_visible("Now unavailable: Footage archive.")
  expect tab.texts(css(".fitted strong")).has("Camera vendor login")
  expect tab.texts(css(".unavailable strong")).has("Footage archive")
}

test "withdrawing a separation frees what it ruled out" {
  tab = open_tab("/")
  tab.click("Withdraw: Guests must never reach the payment terminals")
  tab.click("Services")
  expect tab.texts(css(".unavailable strong")) == ["Camera vendor login", "Cameras from anywhere"]
}

test "a double click fits a part, and doesn't remove it again" {
  tab = open_tab("/")
  tab.click("Services")
  tab.double_click("Fit Casting to the TV")
  expect tab.is_visible("Remove Casting to the TV")
}

test "a part lists what it opens" {
  tab = open_tab("/")
  tab.click("Services")
  expect tab.texts(css(".opening"))[..4] == [
    "Guests → Internet, tcp/443, tcp/80, udp/53",
    "Guests → Printer, tcp/631",
    "Guests → Internet, tcp/443",
    "Printer → Cloud office, tcp/993",
  ]
}
