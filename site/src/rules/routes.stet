// Finds how one device can get to another by hopping. It assumes the worst: whoever can connect to
// a device, on any port, can take it over and carry on from there.
import ./devices { Device }
import ./network { Network }

// A route lists the devices that it passes through, including both of its ends.
pub spec fn is_route(network: Network, route: [Device], from: Device, to: Device) -> Bool {
  route.size > 0
    and route[0] == from
    and route[route.size - 1] == to
    and (every i in 1..route.size { network.joins(route[i - 1], route[i]) })
}

pub spec fn is_cut_off(network: Network, from: Device, to: Device) -> Bool {
  every route: List<Device> { not is_route(network, route, from, to) }
}

// Returns a route with the fewest hops, by a breadth-first search.
pub fn find_route(network: Network, from: Device, to: Device) -> List<Device>? {
  claim if result is some(route) { is_route(network, route, from, to) }
  claim (result is none) == is_cut_off(network, from, to)
  claim terminates
  claim never panics

  var reached: List<Device> = [from]
  var routes: List<List<Device>> = [[from]]
  var done = 0
  while done < reached.size {
    invariant 0 <= done <= reached.size and reached.has(from)
    invariant leads_to_each(network, routes, from, reached)
    invariant every i in 0..done {
      reached[i] != to and stays_within(network, reached[i], reached)
    }

    // No device is reached twice, so the search runs out of them.
    invariant reached.all_distinct(device => device) and reached.size <= Device.all.size

    here = reached[done]
    if here == to { return routes[done] }
    nearby = network.neighbors(here)
    for at, next in Device.all {
      invariant every tried in Device.all[..at] {
        if network.joins(here, tried) { reached.has(tried) }
      }

      if nearby.has(next) and not reached.has(next) {
        reached.push(next)
        routes.push(routes[done] + [next])
      }
    }

    proof pigeonhole(reached, device => device, Device.all)
    done += 1
  }

  // No single hop leaves the devices that were reached, so no route does.
  none
}

spec fn leads_to_each(
  network: Network,
  routes: [List<Device>],
  from: Device,
  ends: [Device],
) -> Bool {
  routes.size == ends.size
    and (every i in 0..ends.size { is_route(network, routes[i], from, ends[i]) })
}

spec fn stays_within(network: Network, from: Device, group: [Device]) -> Bool {
  every next: Device {
    if network.joins(from, next) { group.has(next) }
  }
}
