// Explains a route, one hop at a time.
import ./devices { Device, Zone }
import ./network { Network, Service }

// A hop is open because of its services, or its shared zone, or both.
pub data Hop { from: Device, to: Device, services: List<Service>, shared_zone: Zone?, is_new: Bool }

// A hop is new if the network as it is `today` doesn't have it.
pub fn hops_of(route: [Device], network: Network, today: Network) -> List<Hop> {
  claim result.size == max(route.size - 1, 0)
  claim every i, hop in result {
    hop.from == route[i]
      and hop.to == route[i + 1]
      and hop.gives_every_reason(network)
      and hop.is_new != today.joins(hop.from, hop.to)
  }

  var hops = List<Hop>()
  for i in 1..route.size {
    (from, to) = (route[i - 1], route[i])
    shared_zone = if network.share_zone(from, to) { some(network.zone_of(from)) } else { none }
    services = network.services_joining(from, to)
    hops.push(Hop { from, to, services, shared_zone, is_new: not today.joins(from, to) })
  }

  hops
}

spec fn Hop.gives_every_reason(self, network: Network) -> Bool {
  @services == network.services.filter(service => service.joins(@from, @to))
    and (every zone: Zone {
      (@shared_zone == zone)
        == (zone != :own and network.zone_of(@from) == zone and network.zone_of(@to) == zone)
    })
}
