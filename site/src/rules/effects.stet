// What a change does to the traffic inside zones, which no fitted service speaks for.
import ./catalog
import ./changes { Change, after_changes }
import ./devices { Device, Zone }
import ./network { Network, Service }
import ./sheet { is_chosen }

// A device that's moved, and those that shared its zone and no longer will.
pub data Split { moved: Device, left: List<Device> }

pub data Cuts { splits: List<Split>, stopped: List<Service> }

pub fn cuts_of(before: Network, changes: [Change]) -> Cuts {
  spec outcome = after_changes(before, changes)
  spec has_move = any device: Device { is_moved(changes, device) }
  claim every device: Device {
    every other: Device {
      names(result.splits, device, other)
        == (is_moved(changes, device) and are_split(before, outcome, device, other))
    }
  }

  claim every split in result.splits { not split.left.is_empty() }
  claim every service: Service {
    result.stopped.has(service) == (has_move and is_stopped(before, outcome, service))
  }

  moved = moved_by(changes)
  if moved.is_empty() { return Cuts { splits: [], stopped: [] } }
  prove is_moved(changes, moved[0])
  after = after_changes(before, changes)
  Cuts { splits: splits_of(before, after, moved), stopped: stopped_parts(before, after) }
}

pub spec fn names(splits: [Split], moved: Device, other: Device) -> Bool {
  any split in splits { split.moved == moved and split.left.has(other) }
}

spec fn is_moved(changes: [Change], device: Device) -> Bool {
  any zone: Zone { changes.has(:move(device, zone)) }
}

spec fn are_split(before: Network, after: Network, a: Device, b: Device) -> Bool {
  a != b and before.share_zone(a, b) and not after.share_zone(a, b)
}

// `is_chosen` is proved to be the bench's verdict.
spec fn is_stopped(before: Network, after: Network, service: Service) -> Bool {
  (any part in catalog.parts { part.service == service })
    and not before.services.has(service)
    and (every need in service.needs { is_chosen(before, need) })
    and (any need in service.needs { not is_chosen(after, need) })
}

fn moved_by(changes: [Change]) -> List<Device> {
  claim every device: Device { result.has(device) == is_moved(changes, device) }

  Device.all.filter(device => Zone.all.any(zone => changes.has(:move(device, zone))))
}

fn splits_of(before: Network, after: Network, moved: [Device]) -> List<Split> {
  claim names_just(result, before, after, moved)
  claim every split in result { not split.left.is_empty() }

  var splits = List<Split>()
  for at, device in moved {
    invariant names_just(splits, before, after, moved[..at])

    left = left_behind(before, after, device)
    if not left.is_empty() { splits.push(Split { moved: device, left }) }
  }

  splits
}

spec fn names_just(splits: [Split], before: Network, after: Network, moved: [Device]) -> Bool {
  every device: Device {
    every other: Device {
      names(splits, device, other)
        == (moved.has(device) and are_split(before, after, device, other))
    }
  }
}

fn left_behind(before: Network, after: Network, moved: Device) -> List<Device> {
  claim every other: Device { result.has(other) == are_split(before, after, moved, other) }

  Device.all.filter(
    other => other != moved
      and before.share_zone(moved, other)
      and not after.share_zone(moved, other)
  )
}

fn stopped_parts(before: Network, after: Network) -> List<Service> {
  claim every service: Service { result.has(service) == is_stopped(before, after, service) }

  catalog.parts
    .map(part => part.service)
    .filter(
      service => not before.services.has(service)
        and works(before, service)
        and not works(after, service)
    )
}

fn works(network: Network, service: Service) -> Bool {
  claim result == (every need in service.needs { is_chosen(network, need) })

  service.needs.all(
    need => network.share_zone(need.from, need.to)
      or network.services.any(fitted => fitted.needs.any(opened => opened.covers(need)))
  )
}

// Two devices that a removed service joined, and the zone that still lets them talk.
pub data Leftover { from: Device, to: Device, zone: Zone }

pub fn leftovers_of(before: Network, changes: [Change]) -> List<Leftover> {
  claim every open: Leftover {
    result.has(open) == is_left_open(before.services, after_changes(before, changes), open)
  }

  after = after_changes(before, changes)
  var found = List<Leftover>()
  for service in before.services {
    if not after.services.has(service) { found += inside_zones(service, after) }
  }

  found
}

fn inside_zones(service: Service, network: Network) -> List<Leftover> {
  claim every open: Leftover { result.has(open) == is_inside(service, network, open) }

  var found = List<Leftover>()
  for need in service.needs {
    if need.from != need.to and network.share_zone(need.from, need.to) {
      found.push(Leftover { from: need.from, to: need.to, zone: network.zone_of(need.to) })
    }
  }

  found
}

spec fn is_left_open(fitted_before: [Service], after: Network, open: Leftover) -> Bool {
  any service in fitted_before {
    not after.services.has(service) and is_inside(service, after, open)
  }
}

spec fn is_inside(service: Service, network: Network, open: Leftover) -> Bool {
  (any need in service.needs { need.from == open.from and need.to == open.to })
    and open.from != open.to
    and open.zone != :own
    and network.zone_of(open.from) == open.zone
    and network.zone_of(open.to) == open.zone
}
