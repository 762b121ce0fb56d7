// The rule sheet, which is read from the top: the first rule that matches a connection decides it.
import ./devices { Device, Zone }
import ./ends { End }
import ./lists { distinct }
import ./network { Connection, Network, PortNumber, Protocol, Service }
import ./numbers { Lan, number_in }
import ./plan { Plan }
import ./routes { is_route }
import ./separations { Separation }

pub type Rule =
  | keep_apart(Separation)
  | allow(Connection)
  | allow_within(zone: Zone, members: List<Device>)
  | allow_alone(Device)
  | block_the_rest

pub fn Rule.matches(self, attempt: Connection) -> Bool {
  match self {
    :keep_apart(separation) => separation.from == attempt.from and separation.to == attempt.to
    :allow(need) => need.covers(attempt)
    :allow_within(_, members) => members.has(attempt.from) and members.has(attempt.to)
    :allow_alone(device) => attempt.from == device and attempt.to == device
    :block_the_rest => true
  }
}

// A stranger is matched only by its zone's name and `any`, and an unknown end only by `any`.
pub fn Rule.matches_ends(self, from: End, to: End, protocol: Protocol, port: PortNumber) -> Bool {
  if (from, to) is (:known(source), :known(target)) {
    return @matches(Connection { from: source, to: target, protocol, port })
  }

  match self {
    :keep_apart(_) | :allow(_) => false
    :allow_within(zone, members) =>
      is_in(from, :shared(zone), members) and is_in(to, :shared(zone), members)
    :allow_alone(device) =>
      is_in(from, :own(device), [device]) and is_in(to, :own(device), [device])
    :block_the_rest => true
  }
}

fn is_in(end: End, lan: Lan, members: [Device]) -> Bool {
  end == :stranger(lan) or (end is :known(device) and members.has(device))
}

pub fn Rule.allows(self) -> Bool { self is :allow(_) | :allow_within(_, _) | :allow_alone(_) }

// A zone's rule lists just the devices that are wired into it.
pub spec fn Rule.fits(self, network: Network) -> Bool {
  if self is :allow_alone(device) {
    return not device.is_outside and network.zone_of(device) == :own
  }

  :allow_within(zone, members) = self else return true
  zone != :own
    and (every device: Device { members.has(device) == (network.zone_of(device) == zone) })
}

// This is the bench. It sees the sheet and nothing else, and returns the deciding rule's position.
pub fn first_match(sheet: [Rule], attempt: Connection) -> Size? {
  claim if result is some(at) {
    at < sheet.size
      and sheet[at].matches(attempt)
      and (every i in 0..at { not sheet[i].matches(attempt) })
  } else {
    every rule in sheet { not rule.matches(attempt) }
  }

  sheet.find_where(rule => rule.matches(attempt))
}

pub fn permits(sheet: [Rule], attempt: Connection) -> Bool {
  first_match(sheet, attempt) is some(at) and sheet[at].allows()
}

// She chooses a connection by fitting a service that needs it, or by putting both ends in one zone.
pub spec fn is_chosen(network: Network, attempt: Connection) -> Bool {
  is_needed(network, attempt) or network.share_zone(attempt.from, attempt.to)
}

pub spec fn is_needed(network: Network, attempt: Connection) -> Bool {
  any service in network.services {
    any need in service.needs { need.covers(attempt) }
  }
}

// By giving an own zone a subnet, she also chooses what passes between its device's addresses.
pub spec fn stays_in_own_zone(plan: Plan, attempt: Connection) -> Bool {
  attempt.from == attempt.to
    and (any number in plan.numbers { number.slot() == :subnet(:own(attempt.from)) })
}

// The separations go first, so that an exception which someone adds below can't override them.
pub fn write_sheet(plan: Plan) -> List<Rule> {
  claim every attempt: Connection {
    permits(result, attempt)
      == (is_chosen(plan.network, attempt) or stays_in_own_zone(plan, attempt))
  }

  claim every attempt: Connection { first_match(result, attempt) is not none }
  claim result.has(:block_the_rest)
  claim every rule in result { rule.fits(plan.network) }

  in_order(separation_rules(plan), allowing_rules(plan.network) + own_zone_rules(plan))
}

spec fn has_match(rules: [Rule], attempt: Connection) -> Bool {
  any rule in rules { rule.matches(attempt) }
}

fn in_order(blocks: [Rule], allowances: [Rule]) -> List<Rule> {
  proved require every rule in blocks { not rule.allows() }
  proved require every rule in allowances { rule.allows() }
  claim every attempt: Connection {
    permits(result, attempt) == (not has_match(blocks, attempt) and has_match(allowances, attempt))
  }

  claim result.has(:block_the_rest)

  blocks + allowances + [Rule.block_the_rest]
}

fn separation_rules(plan: Plan) -> List<Rule> {
  claim every rule in result { not rule.allows() }
  claim every attempt: Connection {
    if has_match(result, attempt) {
      not is_chosen(plan.network, attempt) and attempt.from != attempt.to
    }
  }

  prove every apart in plan.in_force { not plan.network.joins(apart.from, apart.to) } by {
    prove not is_route(plan.network, [apart.from, apart.to], apart.from, apart.to)
  }

  prove every apart in plan.in_force { apart.from != apart.to } by {
    prove not is_route(plan.network, [apart.from], apart.from, apart.to)
  }

  plan.in_force.map(separation => Rule.keep_apart(separation))
}

fn allowing_rules(network: Network) -> List<Rule> {
  claim every rule in result { rule.allows() }
  claim every attempt: Connection { has_match(result, attempt) == is_chosen(network, attempt) }

  service_rules(network) + zone_rules(network)
}

// A connection gets one rule, however many services need it.
fn service_rules(network: Network) -> List<Rule> {
  claim every rule in result { rule.allows() }
  claim every attempt: Connection { has_match(result, attempt) == is_needed(network, attempt) }

  needs = distinct(network.services.flat_map(service => service.needs))
  needs.map(need => Rule.allow(need))
}

fn zone_rules(network: Network) -> List<Rule> {
  claim every rule in result { rule.allows() }
  claim every attempt: Connection {
    has_match(result, attempt) == network.share_zone(attempt.from, attempt.to)
  }

  var rules = List<Rule>()
  for at, zone in Zone.all {
    invariant every attempt: Connection {
      has_match(rules, attempt)
        == (network.share_zone(attempt.from, attempt.to)
          and Zone.all[..at].has(network.zone_of(attempt.from)))
    }

    members = network.members(zone)
    if zone != :own and not members.is_empty() { rules.push(:allow_within(zone, members)) }
  }

  rules
}

// An own zone with a subnet has room for several addresses, which talk through the switch.
fn own_zone_rules(plan: Plan) -> List<Rule> {
  claim every rule in result { rule.allows() and rule.fits(plan.network) }
  claim every attempt: Connection {
    has_match(result, attempt) == stays_in_own_zone(plan, attempt)
  }

  Device.all
    .filter(device => number_in(plan.numbers, :subnet(:own(device))) is not none)
    .map(device => Rule.allow_alone(device))
}
