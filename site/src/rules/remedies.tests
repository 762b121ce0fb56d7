import ./catalog { service_named }
import ./devices { Zone }
import ./helpers { Pick, device, link, network_of }
import ./samples

test "at the hotel, the first remedy for guest printing is the printer's own zone" {
  draft = Draft(samples.hotel.plan, :change(:fit(service_named("Guest printing"))))
  expect draft.remedies() == [
    [:move(:printer, :own)],
    [:move(:front_desk, :own)],
    [:give_up(service_named("Charge from the front desk"))],
  ]
}

test "a service that crosses a separation by itself has no remedy" {
  expect Draft(samples.hotel.plan, :change(:fit(link(:guests, :terminals)))).remedies().is_empty()
}

test "where there are two routes, each remedy cuts both" {
  (direct, first, second) = (link(:guests, :till), link(:guests, :printer), link(:printer, :till))
  plan = Plan(Network { services: [direct, first, second] }, [])
  remedies = Draft(plan, :separation(Separation { from: :guests, to: :till })).remedies()
  expect remedies == [[:give_up(direct), :give_up(first)]]
}

test "a waiting separation always has a remedy, with nothing needless in it" (
  links: List<(Pick, Pick)>,
  places: List<(Pick, Bool)>,
  from: Pick,
  to: Pick,
) {
  // The page doesn't let a device be kept apart from itself.
  if from == to { return }
  apart = Separation { from: device(from), to: device(to) }
  plan = Plan(network_of(links, places), [apart])
  draft = Draft(plan, :separation(apart))
  remedies = draft.remedies()
  expect remedies.is_empty() == plan.waiting.is_empty()
  for remedy in remedies {
    var mended = copy plan
    expect mended.apply(remedy) and mended.in_force == [apart]
    for spared in remedy {
      expect draft.breach(remedy.filter(other => other != spared)) is not none
    }
  }
}

test "on every sample, each refused part has remedies, and each of them gets it fitted" {
  for site in samples.samples {
    for part in catalog.parts {
      draft = Draft(site.plan, :change(:fit(part.service)))
      expect draft.remedies().is_empty() == (site.plan.breach_after(draft.wanted) is none)
      for remedy in draft.remedies() {
        var mended = copy site.plan
        expect mended.apply(draft.wanted + remedy) and mended.network.services.has(part.service)
      }
    }
  }
}

test "a remedy for a refused move leaves the device where she wanted it" {
  draft = Draft(samples.hotel.plan, :change(:move(:front_desk, :guest)))
  expect draft.remedies().size == 2
  for remedy in draft.remedies() {
    var mended = copy samples.hotel.plan
    expect mended.apply(draft.wanted + remedy) and mended.network.zone_of(:front_desk) == Zone.guest
  }
}
