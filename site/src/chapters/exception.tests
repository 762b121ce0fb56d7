import test_tabs { BrowserTab, css, open_tab }
import ../page_helpers { open_site, saved_site }
import ../rules/network { Service, tcp, udp }
import ../rules/samples

with test_tabs

test "an exception of her own goes on the sheet, and can be removed" {
  tab = open_tab("/")
  tab.click("Services")
  tab.type("What it's for", " Rotas ")
  tab.click("Fit exception")
  expect tab.is_visible("Staff tablets → Printer, tcp/631") and tab.is_disabled("Fit exception")
  tab.click("Sheet and bench")
  tab.type("From", "Staff tablets")
  expect tab.texts(css("#deciding-rule")) == ["Rule 19. For “Rotas”."]
  tab.click("Services")
  tab.click("Remove Rotas")
  expect tab.count(css(".fitted")) == 10
}

test "an exception needs a name of its own and a real port" {
  tab = open_tab("/")
  tab.click("Services")
  tab.press_in("Port", "enter")
  tab.type("What it's for", "Guest printing")
  expect tab.texts(css("#outlook")) == ["Another service has that name."]
  tab.press("enter")
  tab.type("What it's for", "Rotas")
  tab.type("Port", "70000")
  expect tab.texts(css("#outlook")) == ["Enter a port from 1 to 65535."]
  tab.press("enter")
  expect tab.count(css(".fitted")) == 10
}

test "an exception straight across a separation is refused, and has no remedy" {
  tab = open_tab("/")
  tab.click("Services")
  tab.type("What it's for", "Self checkout")
  tab.type("From", "Guests")
  tab.type("To", "Payment terminals")
  expect tab.texts(css("#outlook")) == ["Unavailable: guests could reach the payment terminals."]
  tab.click("See why not")
  expect tab.texts(css(".numeral")) == ["1"] and tab.count(css(".choice")) == 0
  expect tab.has_text(css("#figure"), "nothing else that you give up would help")
  expect tab.count(css(".fitted")) == 10 and tab.value("What it's for") == "Self checkout"
}

test "a refused exception is forgotten once another takes its name" {
  tab = open_tab("/")
  tab.click("Services")
  tab.type("What it's for", "Rotas")
  tab.type("From", "Guests")
  tab.click("See why not")
  expect tab.count(css(".choice")) == 3
  tab.type("From", "Staff tablets")
  tab.click("Fit exception")
  expect tab.count(css(".choice")) == 0
}

test "a half-written exception is still there after a look at another chapter" {
  tab = open_tab("/")
  tab.click("Services")
  tab.type("What it's for", "Rotas")
  tab.click("Zones")
  tab.click("Services")
  expect tab.value("What it's for") == "Rotas"
}

fn fill_in(tab: BrowserTab, entries: [Str; 5]) {
  for i, label in ["What it's for", "From", "To", "Protocol", "Port"] {
    tab.type(label, entries[i])
  }
}

test "each exception is just what she typed, and keeps nothing of the one before" {
  tab = open_tab("/")
  tab.click("Services")
  fill_in(tab, ["Clock", "Heating", "Internet", "udp", "123"])
  tab.click("Fit exception")
  fill_in(tab, ["Logs", "Till", "Cloud office", "tcp", " 065535 "])
  tab.press_in("Port", "enter")
  fill_in(tab, [" Ring ", "Internet", "Phones", "udp", "1"])
  tab.click("Fit exception")
  expect saved_site(tab).plan.network.services
    == samples.hotel.plan.network.services + [
      Service { name: "Clock", needs: [udp(:heating, :internet, 123)] },
      Service { name: "Logs", needs: [tcp(:till, :cloud_office, 65535)] },
      Service { name: "Ring", needs: [udp(:internet, :phones, 1)] },
    ]
  tab.click("Sheet and bench")
  expect tab.texts(css("tbody tr"))[18..21] == [
    "19 ALLOW heating internet udp/123 For “Clock”.",
    "20 ALLOW till cloud-office tcp/65535 For “Logs”.",
    "21 ALLOW any-outside phones udp/1 For “Ring”.",
  ]
}

test "a remedy fits what's in the form, and not what she typed before" {
  tab = open_tab("/")
  tab.click("Services")
  fill_in(tab, ["Discovery", "Guests", "Printer", "tcp", "5353"])
  tab.click("See why not")
  expect tab.count(css(".choice")) == 3
  tab.type("Protocol", "udp")
  expect tab.count(css(".choice")) == 0
  tab.click("See why not")
  tab.click("Give the printer its own zone")
  expect saved_site(tab).plan.network.services
    == samples.hotel.plan.network.services
      + [Service { name: "Discovery", needs: [udp(:guests, :printer, 5353)] }]
}

test "a refused exception is forgotten once another tab takes its name" {
  (first, second) = (open_tab("/"), open_tab("/"))
  first.click("Services")
  fill_in(first, ["Rotas", "Guests", "Printer", "tcp", "631"])
  first.click("See why not")
  expect first.count(css(".choice")) == 3
  second.click("Services")
  second.type("What it's for", "Rotas")
  second.click("Fit exception")
  expect first.count(css(".choice")) == 0
}

test "an exception straight across a waiting separation isn't called harmless" {
  tab = open_site(samples.hostel)
  tab.click("Services")
  fill_in(tab, ["Self checkout", "Guests", "Payment terminals", "tcp", "443"])
  expect tab.texts(css("#outlook"))
    == ["It breaks no separation in force, but isn't checked against any that wait."]
}

test "an exception that a remedy has fitted isn't then told that its name is taken" {
  tab = open_tab("/")
  tab.click("Services")
  fill_in(tab, ["Rotas", "Guests", "Printer", "tcp", "631"])
  tab.click("See why not")
  tab.click("Give the printer its own zone")
  expect tab.is_visible("Remove Rotas")
  expect tab.texts(css("#outlook")) == ["Name it, so that the sheet can say why it's there."]
}

test "however a refusal ends, the form keeps its name exactly until the exception is fitted" {
  tab = open_tab("/")
  tab.click("Services")
  fill_in(tab, ["Rotas", "Guests", "Printer", "tcp", "631"])
  tab.click("See why not")
  endings: List<List<Text>> = [
    ["Remove Charge from the front desk", "Fit exception"],
    ["Whole site", "Zones", "Services"],
    ["Give up “Charge from the front desk”"],
    ["Zones", "Give the front desk its own zone", "Services"],
  ]

  for button in endings[each(0..4)] { tab.click(button) }
  expect tab.value("What it's for") == if tab.is_visible("Remove Rotas") { "" } else { "Rotas" }

  // Typing the same name again is up to her.
  tab.type("What it's for", "Rotas")
  expect tab.value("What it's for") == "Rotas"
}

test "a name isn't made new by its spaces, its capitals or how an accent was typed" {
  tab = open_tab("/")
  tab.click("Services")
  tab.type("What it's for", "Café menus")
  tab.click("Fit exception")
  for alike in ["Café  menus", "Café\u{a0}menus\u{a0}", "Cafe\u{301} menus", "café Menus"] {
    tab.type("What it's for", alike)
    expect tab.texts(css("#outlook")) == ["Another service has that name."]
  }

  tab.type("What it's for", "\u{3000}")
  expect tab.is_disabled("Fit exception")
  tab.type("What it's for", "Café menus 2")
  expect not tab.is_disabled("Fit exception")
}
