import test_tabs { css, open_tab }

with test_tabs

test "an exception of her own goes on the sheet, and can be removed" {
  tab = open_tab("/")
  tab.click("Services")
  tab.type("What it's for", " Rotas ")
  tab.click("Fit exception")
  expect tab.is_visible("Staff tablets → Printer, tcp/631") and tab.is_disabled("Fit exception")
  tab.click("Sheet and bench")
  tab.type("From", "Staff tablets")
  expect tab.texts(css("#deciding-rule")) == ["Rule 19. For “Rotas”."]
  tab.click("Services")
  tab.click("Remove Rotas")
  expect tab.count(css(".fitted")) == 10
}

test "an exception needs a name of its own and a real port" {
  tab = open_tab("/")
  tab.click("Services")
  tab.press_in("Port", "enter")
  tab.type("What it's for", "Guest printing")
  expect tab.texts(css("#outlook")) == ["Another service has that name."]
  tab.press("enter")
  tab.type("What it's for", "Rotas")
  tab.type("Port", "70000")
  expect tab.texts(css("#outlook")) == ["Enter a port from 1 to 65535."]
  tab.press("enter")
  expect tab.count(css(".fitted")) == 10
}

test "an exception straight across a separation is refused, and has no remedy" {
  tab = open_tab("/")
  tab.click("Services")
  tab.type("What it's for", "Self checkout")
  tab.type("From", "Guests")
  tab.type("To", "Payment terminals")
  expect tab.texts(css("#outlook")) == ["Unavailable: guests could reach the payment terminals."]
  tab.click("See why not")
  expect tab.texts(css(".numeral")) == ["1"] and tab.count(css(".choice")) == 0
  expect tab.has_text(css("#figure"), "nothing else that you give up would help")
  expect tab.count(css(".fitted")) == 10 and tab.value("What it's for") == "Self checkout"
}

test "a refused exception is forgotten once another takes its name" {
  tab = open_tab("/")
  tab.click("Services")
  tab.type("What it's for", "Rotas")
  tab.type("From", "Guests")
  tab.click("See why not")
  expect tab.count(css(".choice")) == 3
  tab.type("From", "Staff tablets")
  tab.click("Fit exception")
  expect tab.count(css(".choice")) == 0
}

test "a half-written exception is still there after a look at another chapter" {
  tab = open_tab("/")
  tab.click("Services")
  tab.type("What it's for", "Rotas")
  tab.click("Zones")
  tab.click("Services")
  expect tab.value("What it's for") == "Rotas"
}
