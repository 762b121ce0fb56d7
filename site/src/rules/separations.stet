// What must be kept apart, and whether a network does keep it apart.
import ./devices { Device }
import ./network { Network }
import ./routes { find_route, is_cut_off, is_route }

// `from` must never reach `to`, by any route. It says nothing about the other direction.
pub data Separation { from: Device, to: Device }

// A route that a separation forbids.
pub data Breach { separation: Separation, route: List<Device> }

pub spec fn keeps(network: Network, separation: Separation) -> Bool {
  is_cut_off(network, separation.from, separation.to)
}

pub spec fn keeps_all(network: Network, separations: [Separation]) -> Bool {
  every separation in separations { keeps(network, separation) }
}

pub proof fn closing_hops_breaks_nothing(
  before: Network,
  after: Network,
  separations: [Separation],
) {
  require after.has_no_hop_beyond(before) and keeps_all(before, separations)
  claim keeps_all(after, separations)
}

pub fn Separation.holds_in(self, network: Network) -> Bool {
  claim result == keeps(network, self)

  find_route(network, @from, @to) is none
}

// Finds a route that breaks the first of these separations that's broken.
pub fn find_breach(network: Network, separations: [Separation]) -> Breach? {
  claim (result is none) == keeps_all(network, separations)
  claim if result is some(Breach { separation, route }) {
    separations.has(separation) and is_route(network, route, separation.from, separation.to)
  }

  for separation in separations {
    if find_route(network, separation.from, separation.to) is some(route) {
      return Breach { separation, route }
    }
  }

  none
}

// Whether a service or a separation names this device.
pub fn is_named_in(network: Network, separations: [Separation], device: Device) -> Bool {
  network.services.any(service => service.involves(device))
    or separations.any(apart => apart.from == device or apart.to == device)
}
