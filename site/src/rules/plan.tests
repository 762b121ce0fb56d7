import ./devices { Zone }
import ./helpers { Pick, device, link, model_hops }

const no_guest_payments = Separation { from: :guests, to: :terminals }

test "of three harmless services, whichever comes last is refused" {
  chain = [link(:guests, :printer), link(:printer, :front_desk), link(:front_desk, :terminals)]
  last = each(0..3)
  var plan = Plan(Network {}, [no_guest_payments])
  for i, service in chain {
    if i != last { expect plan.apply([:fit(service)]) }
  }

  expect not plan.apply([:fit(chain[last])])
  expect plan.network.services.size == 2
}

test "moving a device into a zone can complete a route too" {
  start = Network { services: [link(:guests, :printer)] }.with_device(:terminals, :office)
  var plan = Plan(start, [no_guest_payments])
  expect not plan.apply([:move(:printer, :office)])
  expect plan.apply([:move(:terminals, :own), :move(:printer, :office)])
}

test "a separation waits until the last of its routes is given up" {
  (direct, by_printer) = (link(:guests, :terminals), link(:printer, :terminals))
  var plan = Plan(Network { services: [direct, link(:guests, :printer), by_printer] }, [])
  plan.declare(no_guest_payments)
  plan.declare(no_guest_payments)
  expect plan.waiting == [no_guest_payments] and plan.network.services.size == 3
  expect plan.apply([:give_up(direct)])
  expect plan.in_force.is_empty()
  expect plan.apply([:give_up(by_printer)])
  expect plan.in_force == [no_guest_payments] and plan.waiting.is_empty()
}

type Step =
  | fit(Pick, Pick)
  | give_up(Pick, Pick)
  | move(Pick, Zone)
  | unplug(Pick)
  | declare(Pick, Pick)
  | withdraw(Pick, Pick)

test "after any steps, the model agrees on which separations hold" (steps: List<Step>) {
  var plan = Plan(Network {}, [no_guest_payments])
  for step in steps {
    match step {
      :fit(from, to) => _ = plan.apply([:fit(link(device(from), device(to)))])
      :give_up(from, to) => expect plan.apply([:give_up(link(device(from), device(to)))])
      :move(pick, zone) => _ = plan.apply([:move(device(pick), zone)])
      :unplug(pick) => expect plan.apply([:unplug(device(pick))])
      :declare(from, to) => plan.declare(Separation { from: device(from), to: device(to) })
      :withdraw(from, to) => plan.withdraw(Separation { from: device(from), to: device(to) })
    }
  }

  for kept in plan.in_force { expect model_hops(plan.network, kept.from, kept.to) is none }
  for broken in plan.waiting {
    expect model_hops(plan.network, broken.from, broken.to) is not none
  }
}
