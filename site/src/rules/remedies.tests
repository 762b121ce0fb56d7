import ./catalog { service_named }
import ./devices { Zone }
import ./helpers { Builder, Pick, device, link, model_hops, network_of }
import ./network { Service }
import ./samples

test "at the hotel, the first remedy for guest printing is the printer's own zone" {
  draft = Draft(samples.hotel.plan, :change(:fit(service_named("Guest printing"))))
  expect draft.remedies() == [
    [:move(:printer, :own)],
    [:move(:front_desk, :own)],
    [:give_up(service_named("Charge from the front desk"))],
  ]
}

test "a service that crosses a separation by itself has no remedy" {
  expect Draft(samples.hotel.plan, :change(:fit(link(:guests, :terminals)))).remedies().is_empty()
}

test "where there are two routes, each remedy cuts both" {
  (direct, first, second) = (link(:guests, :till), link(:guests, :printer), link(:printer, :till))
  plan = Plan(Network { services: [direct, first, second] }, [])
  remedies = Draft(plan, :separation(Separation { from: :guests, to: :till })).remedies()
  expect remedies == [[:give_up(direct), :give_up(first)]]
}

test "only a waiting separation can be settled one route at a time, by any cut of the first" {
  (by_printer, by_screens) = (link(:printer, :till), link(:screens, :till))
  apart = Separation { from: :guests, to: :till }
  start = Network { services: [by_printer, by_screens] }
    .with_device(:printer, :guest)
    .with_device(:screens, :guest)
  waiting = Draft(Plan(start.with_device(:guests, :guest), [apart]), :separation(apart))
  expect waiting.first_steps() == [[:move(:screens, :own)], [:give_up(by_screens)]]
  expect Draft(Plan(start, [apart]), :change(:move(:guests, :guest))).first_steps().is_empty()
}

test "a waiting separation always has a remedy, with nothing needless in it" (
  links: List<(Pick, Pick)>,
  places: List<(Pick, Bool)>,
  from: Pick,
  to: Pick,
) {
  // The page doesn't let a device be kept apart from itself.
  if from == to { return }
  apart = Separation { from: device(from), to: device(to) }
  plan = Plan(network_of(links, places), [apart])
  draft = Draft(plan, :separation(apart))
  remedies = draft.remedies()
  expect remedies.is_empty() == plan.waiting.is_empty()
  for remedy in remedies {
    var mended = copy plan
    expect mended.apply(remedy) and mended.in_force == [apart]
    for spared in remedy {
      expect draft.breach(remedy.filter(other => other != spared)) is not none
    }
  }
}

test "on every sample, each refused part has remedies, and each of them gets it fitted" {
  for site in samples.samples {
    for part in catalog.parts {
      draft = Draft(site.plan, :change(:fit(part.service)))
      expect draft.remedies().is_empty() == (site.plan.breach_after(draft.wanted) is none)
      for remedy in draft.remedies() {
        var mended = copy site.plan
        expect mended.apply(draft.wanted + remedy) and mended.network.services.has(part.service)
      }
    }
  }
}

test "a remedy for a refused move leaves the device where she wanted it" {
  draft = Draft(samples.hotel.plan, :change(:move(:front_desk, :guest)))
  expect draft.remedies().size == 2
  for remedy in draft.remedies() {
    var mended = copy samples.hotel.plan
    expect mended.apply(draft.wanted + remedy) and mended.network.zone_of(:front_desk) == Zone.guest
  }
}

test "a refused move keeps a long remedy beside a short one" {
  editions = ["A", "B", "C", "D"].map(name => Service { ..link(:printer, :till), name })
  start = Network { services: editions }.with_device(:printer, :office)
  plan = Plan(start, [Separation { from: :guests, to: :till }])
  expect Draft(plan, :change(:move(:guests, :office))).remedies()
    == [[:move(:printer, :own)], editions.map(service => Change.give_up(service))]
}

test "she's offered three moves that would spare her a service" {
  var cafe = copy samples.cafe.plan
  expect cafe.apply([:move(:tablets, :payments)])
  expect Draft(cafe, :change(:move(:guests, :payments))).remedies()[0]
    == [:move(:tablets, :own), :move(:till, :own), :move(:terminals, :own)]
}

fn model_keeps(given: Network, separations: [Separation]) -> Bool {
  separations.all(apart => model_hops(given, apart.from, apart.to) is none)
}

// Judges the remedies for a change by the slow model alone. `is_possible` says whether a site with
// nothing else on it could take the change.
fn expect_sound_remedies(plan: Plan, change: Change, is_possible: Bool) {
  asked = after_changes(copy plan.network, [change])
  remedies = Draft(plan, :change(change)).remedies()
  is_refused = not model_keeps(asked, plan.in_force)
  expect remedies.is_empty() == not (is_refused and is_possible)
  if not is_refused { return }

  for remedy in remedies {
    var mended = copy plan
    expect mended.apply([change] + remedy) and model_keeps(mended.network, plan.in_force)
    expect after_changes(copy mended.network, [change]) == mended.network
    for spared in remedy {
      expect not model_keeps(
        after_changes(copy asked, remedy.filter(other => other != spared)),
        plan.in_force,
      )
    }

    expect remedies.count(other => other.all(concession => remedy.has(concession))) == 1
  }

  prices = remedies.map(remedy => (remedy.count(step => step is :give_up(_)), remedy.size))
  expect prices == prices.sorted()

  // Wherever one concession would do, it's among those offered.
  singles = plan.network.services.map(service => Change.give_up(service))
    + plan.network.zones.keys().map(placed => Change.move(placed, :own))
  for single in singles {
    if model_keeps(after_changes(copy plan.network, [single, change]), plan.in_force) {
      expect remedies.has([single])
    }
  }
}

test "every refused move has sound remedies" (seed: Int) {
  var builder = Builder(seed)
  plan = builder.plan()
  for moved in builder.cast.filter(member => not member.is_outside) {
    for zone in Zone.all { expect_sound_remedies(plan, :move(moved, zone), true) }
  }
}

test "a refused part or exception has sound remedies, unless it crosses a separation by itself" (
  seed: Int,
) {
  var builder = Builder(seed)
  plan = builder.plan()
  exceptions = List.filled_by(10, _ => builder.service("Exception"))
  for service in catalog.parts.map(part => part.service) + exceptions {
    is_possible = model_keeps(Network { services: [service] }, plan.in_force)
    expect_sound_remedies(plan, :fit(service), is_possible)
  }
}
