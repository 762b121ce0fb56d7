// The rules that a site's numbers keep, stated apart from the code that checks them.
import ./addresses { Address, Block }
import ./devices { Device }
import ./network { Network }
import ./numbers { Lan, Number, Slot, lan_of }
import ./separations { Separation }

pub spec fn are_sound(numbers: [Number], network: Network, separations: [Separation]) -> Bool {
  numbers.all_distinct(number => number.slot())
    and (every number in numbers { may_enter(number, numbers, network, separations) })
}

// Whether this number could replace whatever is in its slot.
pub spec fn may_enter(
  number: Number,
  numbers: [Number],
  network: Network,
  separations: [Separation],
) -> Bool {
  has_place(number.slot(), network, separations)
    and is_well_formed(number, numbers, network)
    and (every other in numbers { other.slot() == number.slot() or not collide(number, other) })
}

pub spec fn has_place(slot: Slot, network: Network, separations: [Separation]) -> Bool {
  match slot {
    :vlan(lan) | :subnet(lan) => any device: Device {
      lan_of(network, device) == lan and is_wired(device, network, separations)
    }
    :addresses(device) =>
      (device.is_outside and device != :internet) or is_wired(device, network, separations)
  }
}

pub spec fn is_wired(device: Device, network: Network, separations: [Separation]) -> Bool {
  not device.is_outside
    and (network.zones.has(device)
      or (any service in network.services { service.involves(device) })
      or (any apart in separations { apart.from == device or apart.to == device }))
}

pub spec fn is_well_formed(number: Number, numbers: [Number], network: Network) -> Bool {
  match number {
    :vlan(_, _) => true
    :subnet(_, subnet) => subnet.prefix is some(8..=30) and subnet.is_all_private()
    :addresses(party, blocks) if party.is_outside =>
      blocks.size > 0 and (every block in blocks { not block.has_any_private() })
    :addresses(device, blocks) => blocks.size == 1
      and blocks[0].prefix is none
      and (any other in numbers { encloses(other, lan_of(network, device), blocks[0]) })
  }
}

// Whether this is the zone's subnet, and has the range strictly between its first and last address.
pub spec fn encloses(number: Number, lan: Lan, range: Block) -> Bool {
  number is :subnet(zone, subnet)
    and zone == lan
    and subnet.first < range.first
    and range.last < subnet.last
}

pub spec fn collide(a: Number, b: Number) -> Bool {
  match (a, b) {
    (:vlan(_, one), :vlan(_, other)) => one == other
    (:subnet(_, one), :subnet(_, other)) => one.overlaps(other)
    (:addresses(_, ones), :addresses(_, others)) => any one in ones {
      any other in others { one.overlaps(other) }
    }
    else => false
  }
}

// A device's old address goes if it changes zone, and any number goes with the place that held it.
pub spec fn outlasts(
  number: Number,
  before: Network,
  after: Network,
  separations: [Separation],
) -> Bool {
  has_place(number.slot(), after, separations)
    and (if number is :addresses(device, _) { lan_of(before, device) == lan_of(after, device) })
}

// Whether this gives a device that has changed zone its old place and length in its new subnet.
pub spec fn is_same_place(
  number: Number,
  numbers: [Number],
  before: Network,
  after: Network,
) -> Bool {
  any had in numbers { is_carried(had, number, numbers, before, after) }
}

pub spec fn is_carried(
  had: Number,
  got: Number,
  numbers: [Number],
  before: Network,
  after: Network,
) -> Bool {
  (:addresses(device, [was]), :addresses(owner, [now])) = (had, got) else return false
  owner == device
    and lan_of(before, device) != lan_of(after, device)
    and now.prefix is none
    and now.last - now.first == was.last - was.first
    and (any left: Block {
      any joined: Block {
        numbers.has(:subnet(lan_of(before, device), left))
          and numbers.has(:subnet(lan_of(after, device), joined))
          and now.first - joined.first == was.first - left.first
          and encloses(:subnet(lan_of(after, device), joined), lan_of(after, device), now)
      }
    })
}

// A moved device gets its place unless one that stays has some of it, or another arrives for some.
pub spec fn is_won(
  number: Number,
  numbers: [Number],
  before: Network,
  after: Network,
  separations: [Separation],
) -> Bool {
  is_same_place(number, numbers, before, after)
    and (every other: Number {
      if other.slot() != number.slot() and collide(number, other) {
        not (numbers.has(other) and outlasts(other, before, after, separations))
          and not is_same_place(other, numbers, before, after)
      }
    })
}

pub spec fn is_given(numbers: [Number], device: Device, address: Address) -> Bool {
  any number in numbers {
    number is :addresses(owner, blocks)
      and owner == device
      and (any block in blocks { block.holds(address) })
  }
}

pub spec fn is_in_subnet(numbers: [Number], lan: Lan, address: Address) -> Bool {
  any number in numbers {
    number is :subnet(zone, subnet) and zone == lan and subnet.holds(address)
  }
}
