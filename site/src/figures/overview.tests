import json
import test_tabs { css, open_tab }
import ../page_helpers { open_site }
import ../rules/catalog
import ../rules/changes { Change }
import ../rules/network { Service }
import ../rules/samples

with test_tabs

test "picking a device shows how far it can get, and picking it again shows everything" {
  tab = open_tab("/")
  tab.press_in("Trace from the video recorder", "enter")
  expect tab.count(css(".seat.faded")) == 3
  expect tab.texts(css(".distance")).sorted() == ["1", "1", "2", "2", "2", "3", "3", "3", "3", "4"]
  expect tab.count(css(".wire:not(.faded)")) == 6
  tab.press("enter")
  expect tab.count(css(".faded")) == 0
}

test "a separation in force shows where its source stops" {
  tab = open_tab("/")
  tab.click("Show: Guests must never reach the payment terminals")
  expect tab.texts(css("#reach"))
    == ["Guests can reach the TV screens and the internet. The numbers count hops."]
  tab.click("Show: The camera vendor must never reach the door locks")
  expect tab.texts(css("#reach")) == ["The camera vendor can't reach anything else."]

  // Nothing else names the vendor, so it leaves the drawing.
  tab.click("Withdraw: The camera vendor must never reach the door locks")
  expect tab.count(css("#reach")) == 0 and tab.count(css(".faded")) == 0
}

test "the first screen leads straight to a ruled-out part's route" {
  tab = open_tab("/")
  expect tab.texts(css(".ruled-out button"))
    == ["Guest printing", "Bill on the TV", "Camera vendor login", "Cameras from anywhere"]
  tab.click("Trace the route for Cameras from anywhere")
  expect tab.texts(css(".callouts p"))[1]
    == "“Cameras from anywhere” would open tcp/443 to anyone outside."
}

test "a part's route is drawn even if the site has an older edition of it" {
  tab = open_tab("/")
  tab.store(:local, "site", json.encode(samples.hotel).replace("Streaming TV", "Bill on the TV"))
  tab.click("Trace the route for Bill on the TV")
  expect tab.count(css(".exploded")) == 1
}

test "every part that's ruled out leads to its own route, whatever the fitted services are called" {
  set_time_limit(120s)
  var site = copy samples.samples[each(0..3)]
  if each(false, true) {
    expect site.plan.apply(catalog.parts.map(part => Change.fit(Service {
      ..part.service,
      needs: [],
    })))
  }

  tab = open_site(site)
  names = tab.texts(css(".ruled-out button"))
  expect not names.is_empty()
  for name in names {
    tab.click("Trace the route for {name}")
    expect tab.texts(css("#figure h2")) == ["Fig. 2 Why you can't fit “{name}”"]
    tab.click("Whole site")
  }
}
