import test_tabs { css, open_tab }

with test_tabs

test "each sample connection gets the verdict and the rule that the sheet gives it" {
  tab = open_tab("/")
  tab.click("Sheet and bench")
  expect tab.texts(css(".sample")) == [
    "Guests → Payment terminals, tcp/443 BLOCK 1",
    "Camera vendor → Door locks, tcp/443 BLOCK 2",
    "Internet → Cameras, tcp/443 BLOCK 3",
    "Front desk → Door locks, tcp/4001 ALLOW 18",
    "Door locks → Front desk, tcp/4001 BLOCK 24",
    "Video recorder → File server, tcp/445 ALLOW 17",
    "File server → Video recorder, tcp/445 BLOCK 24",
    "Guests → Internet, tcp/443 ALLOW 4",
    "Guests → Internet, tcp/23 BLOCK 24",
  ]
  tab.click("Front desk → Door locks, tcp/4001 ALLOW 18")
  expect tab.texts(css(".stamp")) == ["Allowed"] and tab.texts(css(".marked")) == ["18"]
  expect tab.texts(css("#deciding-rule")) == ["Rule 18. For “Key cards”."]
  tab.type("Protocol", "udp")
  expect tab.texts(css(".stamp")) == ["Blocked"] and tab.texts(css(".marked")) == ["24"]
  expect tab.texts(css("#way-round")) == ["Another port is open between them."]
}

test "the verdict follows the plan" {
  tab = open_tab("/")
  tab.click("Sheet and bench")
  expect tab.texts(css(".stamp")) == ["Blocked"]
  expect tab.texts(css("#way-round")) == ["There's no way round, even by hopping."]
  tab.click("Services")
  tab.click("Why not? Guest printing")
  tab.click("Give the printer its own zone")
  tab.click("Sheet and bench")
  expect tab.texts(css(".stamp")) == ["Allowed"]
  expect tab.texts(css("#deciding-rule")) == ["Rule 19. For “Guest printing”."]
}

test "a port that isn't one gets no verdict" {
  tab = open_tab("/")
  tab.click("Sheet and bench")
  for port in ["", "0", "65536", "ssh"] {
    tab.type("Port", port)
    expect tab.texts(css("#reading")) == ["Enter a port from 1 to 65535."]
    expect tab.count(css(".marked")) == 0
  }
}

test "a way round a blocked connection is pointed out, and can be made a separation" {
  tab = open_tab("/")
  tab.click("Sheet and bench")
  tab.type("From", "Cameras")
  expect tab.texts(css("#way-round"))
    == ["There's a way round: Cameras → Video recorder → File server → Printer."]
  tab.click("Keep them apart")
  expect tab.texts(css(".waiting strong")) == ["The cameras must never reach the printer"]
  expect tab.count(css(".exploded")) == 1
}

test "the sheet says why guests who may browse are blocked from the booking system" {
  tab = open_tab("/")
  tab.click("Sheet and bench")
  tab.type("To", "Booking system")
  tab.type("Port", "443")
  expect tab.texts(css(".stamp")) == ["Blocked"]
  expect tab.texts(css("tbody tr"))[3] == "4 ALLOW guests internet tcp/443 For “Guest Wi-Fi”."
  expect tab.texts(css(".zone-lines li"))
    .any(line => line.contains("internet =") and line.contains("booking-system"))
}
