import test_tabs { css, open_tab }
import ../rules/helpers { Builder }
import ../rules/changes { Change }

with test_tabs

test "an unavailable part's route is drawn, with a numbered callout for each hop" {
  tab = open_tab("/")
  tab.click("Services")
  tab.click("Why not? Camera vendor login")
  expect tab.texts(css("#finding"))
    == ["It would let the camera vendor reach the door locks in 4 hops, which you've forbidden."]
  expect tab.texts(css(".device-name"))
    == ["Camera vendor", "Video recorder", "File server", "Front desk", "Door locks"]
  expect tab.texts(css(".zone-name"))
    == ["Outside", "Security zone", "Office zone", "Building zone"]
  expect tab.texts(css(".numeral")) == ["1", "2", "3", "4"]
  expect tab.texts(css(".new .numeral")) == ["1"]
  expect tab.texts(css(".callouts strong"))[1] == "Video recorder → File server"
  expect tab.texts(css(".callouts p")) == [
    "“Camera vendor login” would open tcp/443 and tcp/22.",
    "“Footage archive” opens tcp/445.",
    "Both are in the Office zone, with no firewall between them.",
    "“Key cards” opens tcp/4001.",
  ]
  tab.click("Whole site")
  expect tab.count(css(".exploded")) == 0 and tab.count(css(".seat")) == 14
}

test "the drawing goes once its route is cut, and doesn't come back by itself" {
  tab = open_tab("/")
  tab.click("Services")
  tab.click("Why not? Camera vendor login")
  expect tab.count(css(".exploded")) == 1
  tab.click("Remove Key cards")
  expect tab.count(css(".exploded")) == 0
  tab.click("Fit Key cards")
  expect tab.count(css(".exploded")) == 0
}

test "a separation that has to wait shows its route, until it's withdrawn" {
  tab = open_tab("/")
  tab.type("Starting from", "Cameras")
  tab.click("Declare")
  expect tab.texts(css(".device-name")) == ["Cameras", "Video recorder", "File server", "Office PC"]
  expect tab.count(css(".new")) == 0
  tab.click("Withdraw: The cameras must never reach the office PC")
  expect tab.count(css(".exploded")) == 0
}

test "a refused part is never said to open something already" {
  tab = open_tab("/")
  tab.type("Starting from", "Front desk")
  tab.type("Never reach", "Card processor")
  tab.click("Declare")
  tab.click("Give up “Charge from the front desk”")
  tab.click("Trace the route for Charge from the front desk")
  expect tab.texts(css(".callouts p")) == [
    "“Charge from the front desk” would open tcp/8443.",
    "“Card payments” opens tcp/443.",
    "“Charge from the front desk” would open tcp/443.",
  ]
}

test "on any route, the callouts tell what's there today from what would be" (seed: Int) {
  var builder = Builder(seed)
  plan = builder.plan()
  today = plan.network
  for fitted in today.services {
    wanted = Service { name: "Wanted", needs: fitted.needs + [builder.connection()] }
    for change in [
      Change.fit(wanted),
      Change.move(builder.connection().from, today.zone_of(fitted.needs[0].from)),
    ] {
      draft = Draft(plan, :change(change))
      for hop in hops_of((draft.breach() else continue).route, draft.network, today) {
        expect hop.shared_zone is none or hop.is_new != today.share_zone(hop.from, hop.to)
        for service in hop.services {
          expect opening(service, hop, today).contains("would open") != today.services.has(service)
        }
      }
    }
  }
}
