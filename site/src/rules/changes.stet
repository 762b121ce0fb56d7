// The steps by which a network is edited.
import ./devices { Device, Zone }
import ./network { Network, Service }

pub type Change = fit(Service) | give_up(Service) | move(Device, Zone) | unplug(Device)

pub fn after_change(take network: Network, change: Change) -> Network {
  match change {
    :fit(service) => network.with_service(service)
    :give_up(service) => network.without_service(service)
    :move(device, zone) => network.with_device(device, zone)
    :unplug(device) => network.without_device(device)
  }
}

pub fn after_changes(take network: Network, changes: [Change]) -> Network {
  claim is_outcome(network, changes, result)
  claim if network.services.all_distinct(it => it) { result.services.all_distinct(it => it) }
  claim if changes.is_empty() { identical(result, network) }
  claim if changes is [only] {
    after_change(network, only) returns _ and identical(result, after_change(network, only))
  }

  var changed = network
  for change in changes { changed = after_change(changed, change) }
  changed
}

// Each service and each device ends up as the last change that names it says, or else as it was.
pub spec fn is_outcome(before: Network, changes: [Change], after: Network) -> Bool {
  (every service: Service {
    after.services.has(service) == is_fitted_after(before, changes, service)
  })
    and (every device: Device {
      after.zones.get(device) == place_after(before, changes, device)
    })
}

pub spec fn is_fitted_after(network: Network, changes: [Change], service: Service) -> Bool {
  last = changes.last() else return network.services.has(service)
  match last {
    :fit(named) if named == service => true
    :give_up(named) if named == service => false
    else => is_fitted_after(network, changes[..changes.size - 1], service)
  }
}

pub spec fn place_after(network: Network, changes: [Change], device: Device) -> Zone? {
  last = changes.last() else return network.zones.get(device)
  match last {
    :move(named, zone) if named == device => zone
    :unplug(named) if named == device => none
    else => place_after(network, changes[..changes.size - 1], device)
  }
}

pub proof fn changes_add_up(before: Network, first: [Change], between: Network, then: [Change]) {
  require is_outcome(before, first, between)
  claim every service: Service {
    is_fitted_after(before, first + then, service) == is_fitted_after(between, then, service)
  }

  claim every device: Device {
    place_after(before, first + then, device) == place_after(between, then, device)
  }

  if then.size > 0 {
    changes_add_up(before, first, between, then[..then.size - 1])
  }
}

// Whether the network is as this change asks.
pub spec fn is_made(network: Network, change: Change) -> Bool {
  match change {
    :fit(service) => network.services.has(service)
    :give_up(service) => not network.services.has(service)
    :move(device, zone) => network.zones.get(device) == zone
    :unplug(device) => not network.zones.has(device)
  }
}
