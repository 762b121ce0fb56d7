// Builds networks for tests, and has a slow model of what can reach what.
import ./devices { Device, Zone }
import ./network { Connection, Network, Service, tcp }

// Generated networks use only a few devices, so that their connections often join up.
const cast: List<Device> = [
  :guests, :printer, :front_desk, :terminals, :recorder, :camera_vendor, :internet,
]

pub type Pick = Int where 0 <= it < 7

pub fn device(pick: Pick) -> Device { cast[pick] }

pub fn link(from: Device, to: Device) -> Service {
  Service { name: "{from.name} to {to.name}", needs: [tcp(from, to, 443)] }
}

pub fn network_of(links: [(Pick, Pick)], places: [(Pick, Bool)]) -> Network {
  var built = Network {}
  for (from, to) in links { built = built.with_service(link(device(from), device(to))) }
  for (pick, is_office) in places {
    built = built.with_device(device(pick), if is_office { Zone.office } else { Zone.guest })
  }

  built
}

// The fewest hops from one device to another. This reads the network's fields for itself, and
// shares no code with the search.
pub fn model_hops(given: Network, from: Device, to: Device) -> Int? {
  var reached = Set.of([from])
  for hops in 0..Device.all.size {
    if reached.has(to) { return hops }
    var next = copy reached
    for here in reached {
      for need in given.services.flat_map(service => service.needs) {
        if need.from == here or (here.is_outside and need.from == :internet) { next.add(need.to) }
      }

      for other, zone in given.zones {
        is_on_site = not here.is_outside and not other.is_outside
        if is_on_site and zone != :own and given.zones.get(here) == zone { next.add(other) }
      }
    }

    if next.size == reached.size { break }
    reached = next
  }

  none
}
