// Builds networks for tests, and has a slow model of what can reach what.
import random
import ./addresses { Block, dotted }
import ./devices { Device, Zone }
import ./network { Connection, Network, PortNumber, Protocol, Service, tcp }
import ./numbers { Lan, Number, lan_of }
import ./plan { Plan }
import ./separations { Separation }

// Generated networks use only a few devices, so that their connections often join up.
const cast: List<Device> = [
  :guests, :printer, :front_desk, :terminals, :recorder, :camera_vendor, :internet,
]

pub type Pick = Int where 0 <= it < 7

pub fn device(pick: Pick) -> Device { cast[pick] }

pub fn link(from: Device, to: Device) -> Service {
  Service { name: "{from.name} to {to.name}", needs: [tcp(from, to, 443)] }
}

pub fn network_of(links: [(Pick, Pick)], places: [(Pick, Bool)]) -> Network {
  var built = Network {}
  for (from, to) in links { built = built.with_service(link(device(from), device(to))) }
  for (pick, is_office) in places {
    built = built.with_device(device(pick), if is_office { Zone.office } else { Zone.guest })
  }

  built
}

fn block(text: Str) -> Block { Block.read(text) else panic("the test has a typo") }

pub fn subnet_for(lan: Lan, text: Str) -> Number { :subnet(lan, block(text)) }

pub fn given(owner: Device, text: Str) -> Number {
  :addresses(owner, text.split(',').list().map(block))
}

pub fn entered(take plan: Plan, numbers: [Number]) -> Plan {
  for number in numbers { expect plan.enter(number) is none }
  plan
}

// These are few, so that needs overlap, and some begin with the same digits as others.
pub const ports: List<PortNumber> = [1, 44, 443, 65535]

// Makes up sites from any of the devices and zones. Each has a cast of its own, since a small one
// gives tangled routes and a large one gives long sheets.
pub type Builder { dice: random.Rng, pub readonly cast: List<Device> }

pub fn Builder.new(seed: Int) -> Builder {
  var dice = random.new(seed)
  var shuffled: List<Device> = Device.all
  dice.shuffle(edit shuffled)
  shuffled.truncate(5 + dice.below(shuffled.size - 4))
  Builder { dice, cast: shuffled }
}

// Every separation is one that the page would let her declare. Some are in force and some wait.
pub fn Builder.plan(edit self) -> Plan {
  var built = Network {}
  zones = List.filled_by(2 + @dice.below(8), _ => Zone.all[@dice.below(Zone.all.size)])
  for member in copy @cast {
    if not member.is_outside and @dice.below(5) > 0 {
      built.zones[member] = zones[@dice.below(zones.size)]
    }
  }

  for number in 0..@dice.below(@cast.size) { built.services.push(@service("Service {number}")) }
  var apart = List<Separation>()
  for _ in 0..8 {
    (from, to) = @pair()
    if not apart.has(Separation { from, to }) { apart.push(Separation { from, to }) }
  }

  Plan(built, apart)
}

// It tries each slot with numbers from a few short runs, so some clash and are left out.
pub fn Builder.numbered_plan(edit self) -> Plan {
  var built = @plan()
  for member in Device.all {
    if member.is_outside {
      (subnet, other) = (16 * @dice.below(16), @dice.below(250))
      _ = built.enter(given(member, "11.0.0.{subnet}/28, 172.32.0.{other}-172.32.0.{other + 5}"))
    } else {
      (lan, start) =
        (lan_of(built.network, member), ["10.0.0", "172.31.255", "192.168.0"][@dice.below(3)])
      _ = built.enter(:vlan(lan, 1 + @dice.below(12)))
      _ = built.enter(subnet_for(lan, "{start}.{32 * @dice.below(8)}/{27 + @dice.below(4)}"))
    }
  }

  for number in copy built.numbers {
    :subnet(lan, subnet) = number else continue
    for member in Device.all.filter(other => lan_of(built.network, other) == lan) {
      first = subnet.first + u32(@dice.below(subnet.last - subnet.first))
      _ = built.enter(given(member, "{dotted(first)}-{dotted(first + u32(@dice.below(2)))}"))
    }
  }

  built
}

pub fn Builder.service(edit self, name: Str) -> Service {
  Service { name, needs: List.filled_by(1 + @dice.below(3), _ => @connection()) }
}

pub fn Builder.connection(edit self) -> Connection {
  (from, to) = @pair()
  protocol = Protocol.all[@dice.below(Protocol.all.size)]
  Connection { from, to, protocol, port: ports[@dice.below(ports.size)] }
}

fn Builder.pair(edit self) -> (Device, Device) {
  first = @dice.below(@cast.size)
  second = (first + 1 + @dice.below(@cast.size - 1)) % @cast.size
  (@cast[first], @cast[second])
}

// The fewest hops from one device to another. This reads the network's fields for itself, and
// shares no code with the search.
pub fn model_hops(given: Network, from: Device, to: Device) -> Int? {
  var reached = Set.of([from])
  for hops in 0..Device.all.size {
    if reached.has(to) { return hops }
    var next = copy reached
    for here in reached {
      for need in given.services.flat_map(service => service.needs) {
        if need.from == here or (here.is_outside and need.from == :internet) { next.add(need.to) }
      }

      for other, zone in given.zones {
        is_on_site = not here.is_outside and not other.is_outside
        if is_on_site and zone != :own and given.zones.get(here) == zone { next.add(other) }
      }
    }

    if next.size == reached.size { break }
    reached = next
  }

  none
}
