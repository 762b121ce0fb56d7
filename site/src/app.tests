import test_tabs { css, open_tab }
import ./page_helpers { open_site }
import ./drawing/ring { Ring }
import ./rules/catalog
import ./rules/devices { Device }
import ./rules/network { Network }
import ./rules/plan { Plan }
import ./rules/samples
import ./rules/separations { Separation }
import ./rules/sites { Site }

test "the hotel is drawn with its devices, its zones and a wire for each pair that's joined"
    with test_tabs {
  tab = open_tab("/")
  expect tab.count(css(".illustration")) == 14
  expect tab.count(css(".plate")) == 6
  expect tab.count(css(".wire")) == 11
  expect tab.texts(css(".legend li"))
    == ["Outside", "Guest zone", "Office zone", "Payments zone", "Security zone", "Building zone"]
}

test "the README's example runs as shown" with test_tabs {
  tab = open_tab("/")
  tab.click(css(".ruled-out button", text: "Guest printing"))
  expect tab.texts(css(".device-name")) == ["Guests", "Printer", "Front desk", "Payment terminals"]
  for button in ["Give the printer its own zone", "Sheet and bench", "Download"] {
    tab.click(button)
  }

  line = "19 ALLOW guests            -> printer           tcp/631   # For “Guest printing”."
  expect tab.downloads()[0].text().lines().has(line)
  expect ["From", "To", "Protocol", "Port"].map(field => tab.value(field))
    == ["guests", "printer", "tcp", "631"]
  expect tab.texts(css(".stamp, #deciding-rule")) == ["Allowed", "Rule 19. For “Guest printing”."]
}

test "the chapters lead on from one another, and each fits a phone" with test_tabs {
  set_time_limit(120s)
  tab = open_tab("/")
  tab.resize(390, 800)
  tab.click("Trace the route for Guest printing")
  for title in ["Services", "Zones", "Sheet and bench"] {
    expect not tab.overflows_horizontally(css("html"))
    tab.click("Next: {title}")
  }

  expect tab.is_visible("Try it on the bench") and not tab.overflows_horizontally(css("html"))
}

test "the first wire runs from the guests to the internet" with test_tabs {
  wire = Ring(samples.hotel.plan).wire(:guests, :internet) else panic("both are on the ring")
  path = open_tab("/").attribute(css(".plate + .wire path"), "d") else ""
  expect path.starts_with("M{wire.start.pair()}") and path.ends_with(wire.end.pair())
}

// Every part is fitted, every device is kept from the tablets, and one more separation is waiting.
fn crowded_site() -> Site {
  everything = Network {
    ..samples.hotel.plan.network,
    services: catalog.parts.map(part => part.service),
  }

  kept = Device.all.filter(from => from != :tablets).map(from => Separation { from, to: :tablets })
  Site {
    name: "Grand Hotel",
    plan: Plan(everything, kept + [Separation { from: :guests, to: :terminals }]),
  }
}

test "a site with every part fitted shows its whole sheet, and can still be mended" with test_tabs {
  set_time_limit(120s)
  tab = open_site(crowded_site())
  tab.click("Sheet and bench")
  expect tab.count(css(".note")) == 21 + 44 + 5 + 1  // Separations, needs, zones and the rest.
  tab.click("Separations")
  tab.click("Resolve: Guests must never reach the payment terminals")
  tab.click(css(".choice:first-of-type"))
  expect tab.count(css(".separation")) == 22 and tab.count(css(".waiting")) == 0
}

test "no amount of poking about breaks the page" with test_tabs {
  set_time_limit(120s)
  tab = open_tab("/")
  tab.click(each("Separations", "Services", "Zones", "Sheet and bench"))
  tab.run_random_steps(40)
}

test "no screen says that an option opens no forbidden route, unless every separation was checked"
    with test_tabs {
  // Guests browse at the hotel, so the second of these has to wait.
  apart = Separation { from: :guests, to: each(Device.till, Device.internet) }
  var hotel = copy samples.hotel
  hotel.plan.declare(apart)
  tab = open_site(hotel)
  tab.click("Services")
  tab.type("What it's for", "Rotas")
  tab.click("Why not? Guest printing")
  for chapter in ["Separations", "Services", "Zones"] {
    tab.click(chapter)
    expect tab.has_text(css("main"), "no forbidden route") == hotel.plan.waiting.is_empty()
  }
}
