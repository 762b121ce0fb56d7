// What a change does to the traffic inside zones, which no fitted service speaks for.
import ./catalog
import ./changes { Change, after_changes }
import ./devices { Device, Zone }
import ./network { Network, Service }
import ./sheet { is_chosen }

// A device that's moved, and those that shared its zone and no longer will.
pub data Split { moved: Device, left: List<Device> }

pub data Cuts { splits: List<Split>, stopped: List<Service> }

pub fn cuts_of(before: Network, changes: [Change]) -> Cuts {
  after = after_changes(before, changes)
  moved = Device.all.filter(
    device => changes.any(change => change is :move(named, _) and named == device)
  )
  splits = moved.map(device => Split { moved: device, left: left_behind(before, after, device) })
  Cuts {
    splits: splits.filter(split => not split.left.is_empty()),
    stopped: if moved.is_empty() { [] } else { stopped_parts(before, after) },
  }
}

fn left_behind(before: Network, after: Network, moved: Device) -> List<Device> {
  Device.all.filter(
    other => other != moved
      and before.share_zone(moved, other)
      and not after.share_zone(moved, other)
  )
}

fn stopped_parts(before: Network, after: Network) -> List<Service> {
  catalog.parts
    .map(part => part.service)
    .filter(
      service => not before.services.has(service)
        and works(before, service)
        and not works(after, service)
    )
}

fn works(network: Network, service: Service) -> Bool {
  claim result == (every need in service.needs { is_chosen(network, need) })

  service.needs.all(
    need => network.share_zone(need.from, need.to)
      or network.services.any(fitted => fitted.needs.any(opened => opened.covers(need)))
  )
}

// Two devices that a removed service joined, and the zone that still lets them talk.
pub data Leftover { from: Device, to: Device, zone: Zone }

pub fn leftovers_of(before: Network, changes: [Change]) -> List<Leftover> {
  after = after_changes(before, changes)
  removed = before.services.filter(service => not after.services.has(service))
  removed
    .flat_map(service => service.needs)
    .filter(need => need.from != need.to and after.share_zone(need.from, need.to))
    .map(need => Leftover { from: need.from, to: need.to, zone: after.zone_of(need.to) })
}
