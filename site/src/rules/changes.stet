// The steps by which a network is edited.
import ./devices { Device, Zone }
import ./network { Network, Service }

pub type Change = fit(Service) | give_up(Service) | move(Device, Zone) | unplug(Device)

pub fn after_change(take network: Network, change: Change) -> Network {
  match change {
    :fit(service) => network.with_service(service)
    :give_up(service) => network.without_service(service)
    :move(device, zone) => network.with_device(device, zone)
    :unplug(device) => network.without_device(device)
  }
}

pub fn after_changes(take network: Network, changes: [Change]) -> Network {
  var changed = network
  for change in changes { changed = after_change(changed, change) }
  changed
}
