// Questions about a plan that the page asks in order to draw it.
import ./catalog
import ./devices { Device }
import ./network { Connection, Service }
import ./numbers { Slot, lans_of, number_in }
import ./plan { Plan }
import ./routes { find_route, is_cut_off, is_route }
import ./separations { Breach, Separation, is_named_in }

pub fn is_in_use(plan: Plan, device: Device) -> Bool {
  is_named_in(plan.network, plan.separations(), device)
}

pub fn devices_in(plan: Plan) -> List<Device> {
  Device.all.filter(device => plan.network.zones.has(device) or is_in_use(plan, device))
}

// The numbers that the zones, devices and named parties in the drawing still lack.
pub fn missing_numbers(plan: Plan) -> List<Slot> {
  drawn = devices_in(plan).filter(device => device != :internet)
  slots = lans_of(plan.network, drawn).flat_map(lan => [Slot.vlan(lan), Slot.subnet(lan)])
    + drawn.map(device => Slot.addresses(device))
  slots.filter(slot => number_in(plan.numbers, slot) is none)
}

// The shortest route to each of the other devices that `from` can reach, with the nearest first.
pub fn routes_from(plan: Plan, from: Device) -> List<List<Device>> {
  others = devices_in(plan).filter(device => device != from)
  others.filter_map(to => find_route(plan.network, from, to)).sorted_by(route => route.size)
}

// The parts that would complete a forbidden route, each with that route.
pub fn ruled_out(plan: Plan) -> Map<Service, Breach> {
  claim every part in catalog.parts {
    result.has(part.service) == (plan.breach_after([:fit(part.service)]) is not none)
  }

  claim every service, breach in result { plan.breach_after([:fit(service)]) == breach }

  var found = Map<Service, Breach>()
  for part in catalog.parts {
    if plan.breach_after([:fit(part.service)]) is some(breach) { found[part.service] = breach }
  }

  found
}

pub fn services_needing(plan: Plan, need: Connection) -> List<Service> {
  plan.network.services.filter(service => service.needs.has(need))
}

// The other named parties that would have a route if they stood in the internet's place.
pub fn parties_getting_through(plan: Plan, apart: Separation) -> List<Device> {
  claim every party: Device {
    if plan.in_force.has(apart) { result.has(party) == gets_through(plan, apart, party) }
  }

  prove if plan.in_force.has(apart) {
    not is_route(plan.network, [apart.from], apart.from, apart.to)
  }

  others =
    Device.all.filter(party => party.is_outside and party != apart.from and party != apart.to)
  if apart.from == :internet {
    others.filter(party => find_route(plan.network, party, apart.to) is not none)
  } else if apart.to == :internet {
    others.filter(party => find_route(plan.network, apart.from, party) is not none)
  } else {
    []
  }
}

spec fn gets_through(plan: Plan, apart: Separation, party: Device) -> Bool {
  from = if apart.from == :internet { party } else { apart.from }
  to = if apart.to == :internet { party } else { apart.to }
  party.is_outside and from != to and not is_cut_off(plan.network, from, to)
}
