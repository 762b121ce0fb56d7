// The VLANs, subnets and addresses that she gives to zones, devices and named parties.
import ./addresses { Block }
import ./devices { Device, Zone }
import ./lists { distinct, has_repeats }
import ./network { Network }
import ./separations { Separation, is_named_in }
import ./soundness { are_sound, collide, has_place, is_well_formed, may_enter, outlasts }

// One zone as a firewall sees it. `Zone.own` isn't one, since it gives each device another.
pub type Lan = shared(Zone) | own(Device)

pub fn lan_of(network: Network, device: Device) -> Lan {
  zone = network.zone_of(device)
  if zone == :own { :own(device) } else { :shared(zone) }
}

pub type Vlan = Int where 1 <= it <= 4094

pub type Number = vlan(Lan, Vlan) | subnet(Lan, Block) | addresses(Device, List<Block>)

// The place for one number.
pub type Slot = vlan(Lan) | subnet(Lan) | addresses(Device)

pub fn Number.slot(self) -> Slot {
  match self {
    :vlan(lan, _) => :vlan(lan)
    :subnet(lan, _) => :subnet(lan)
    :addresses(device, _) => :addresses(device)
  }
}

pub fn number_in(numbers: [Number], slot: Slot) -> Number? {
  numbers.first_where(number => number.slot() == slot)
}

fn is_on_site(network: Network, separations: [Separation], device: Device) -> Bool {
  not device.is_outside and (network.zones.has(device) or is_named_in(network, separations, device))
}

// Whether the site has a place for this number. A named party always has one.
pub fn Slot.exists_in(self, network: Network, separations: [Separation]) -> Bool {
  claim result == has_place(self, network, separations)

  match self {
    :vlan(lan) | :subnet(lan) => Device.all.any(
      device => lan_of(network, device) == lan and is_on_site(network, separations, device)
    )
    :addresses(device) => device.is_named_party() or is_on_site(network, separations, device)
  }
}

// Why a number is refused.
pub type Flaw =
  | no_place
  | not_a_subnet
  | not_private
  | not_one_range
  | no_subnet(Lan)
  | not_inside(Lan, subnet: Block)
  | no_addresses
  | private(Block)
  | clash(List<Number>)

// Judges a number as if it had replaced whatever `numbers` has in its slot.
pub fn flaw_in(
  number: Number,
  numbers: [Number],
  network: Network,
  separations: [Separation],
) -> Flaw? {
  claim if numbers.all_distinct(it => it.slot()) {
    (result is none) == may_enter(number, numbers, network, separations)
  }

  claim if result is some(:clash(rivals)) {
    every other: Number {
      rivals.has(other)
        == (numbers.has(other) and other.slot() != number.slot() and collide(number, other))
    }
  }

  if not number.slot().exists_in(network, separations) { return Flaw.no_place }
  if misfit(number, numbers, network) is some(flaw) { return flaw }
  rivals = numbers.filter(other => other.slot() != number.slot() and number.clashes_with(other))
  if rivals.is_empty() { none } else { Flaw.clash(rivals) }
}

fn misfit(number: Number, numbers: [Number], network: Network) -> Flaw? {
  claim if numbers.all_distinct(it => it.slot()) {
    (result is none) == is_well_formed(number, numbers, network)
  }

  claim result is not some(:clash(_))

  match number {
    :vlan(_, _) => none
    :subnet(_, subnet) => {
      if subnet.prefix is not some(8..=30) { return Flaw.not_a_subnet }
      if subnet.is_all_private() { none } else { Flaw.not_private }
    }
    :addresses(party, blocks) if party.is_outside => {
      if blocks.is_empty() { return Flaw.no_addresses }
      Flaw.private(try blocks.first_where(block => block.has_any_private()))
    }
    :addresses(device, blocks) => {
      [range] = blocks else return Flaw.not_one_range
      if range.prefix is not none { return Flaw.not_one_range }
      lan = lan_of(network, device)
      some(:subnet(_, subnet)) = number_in(numbers, :subnet(lan)) else return Flaw.no_subnet(lan)
      if subnet.first < range.first and range.last < subnet.last {
        none
      } else {
        Flaw.not_inside(lan, subnet)
      }
    }
  }
}

fn Number.clashes_with(self, other: Number) -> Bool {
  claim result == collide(self, other)

  match (self, other) {
    (:vlan(_, mine), :vlan(_, theirs)) => mine == theirs
    (:subnet(_, mine), :subnet(_, theirs)) => mine.overlaps(theirs)
    (:addresses(_, mine), :addresses(_, theirs)) =>
      mine.any(block => theirs.any(rival => block.overlaps(rival)))
    else => false
  }
}

pub fn is_free(number: Number, others: [Number]) -> Bool {
  claim result
    == (every other in others { other.slot() == number.slot() or not collide(number, other) })

  others.all(other => other.slot() == number.slot() or not number.clashes_with(other))
}

pub fn are_flawless(numbers: [Number], network: Network, separations: [Separation]) -> Bool {
  claim result == are_sound(numbers, network, separations)

  not has_repeats(numbers.map(number => number.slot()))
    and numbers.all(number => flaw_in(number, numbers, network, separations) is none)
}

// Leaves out the addresses of each device that no longer fits its zone's subnet.
pub fn still_fitting(numbers: [Number], network: Network) -> List<Number> {
  proved require numbers.all_distinct(it => it.slot())
  proved require every number in numbers {
    if number is :subnet(_, _) { is_well_formed(number, numbers, network) }
  }

  claim result.all_distinct(it => it.slot())
  claim every number: Number {
    result.has(number) == (numbers.has(number) and is_well_formed(number, numbers, network))
  }

  claim every number in result { is_well_formed(number, result, network) }

  numbers.filter(number => misfit(number, numbers, network) is none)
}

// The numbers that outlast a change to the site, which now has `after` and `separations`.
pub fn still_in_place(
  numbers: [Number],
  before: Network,
  after: Network,
  separations: [Separation],
) -> List<Number> {
  claim if numbers.all_distinct(it => it.slot()) { result.all_distinct(it => it.slot()) }
  claim every number: Number {
    result.has(number) == (numbers.has(number) and outlasts(number, before, after, separations))
  }

  numbers.filter(number => {
    has_moved = number is :addresses(device, _) and lan_of(before, device) != lan_of(after, device)
    not has_moved and number.slot().exists_in(after, separations)
  })
}

// A number isn't lost if another has taken its slot.
pub fn lost_between(before: [Number], after: [Number]) -> List<Number> {
  claim every number: Number {
    result.has(number)
      == (before.has(number) and (every other in after { other.slot() != number.slot() }))
  }

  before.filter(number => number_in(after, number.slot()) is none)
}

// The zones that these devices are in. The shared ones come first.
pub fn lans_of(network: Network, devices: [Device]) -> List<Lan> {
  on_site = devices.filter(device => not device.is_outside)
  distinct(
    on_site.sorted_by(device => Int(network.zone_of(device))).map(device => lan_of(network, device))
  )
}
