// What the installer has chosen: where each device is wired, and which services are fitted.
import ./devices { Device, Zone }

pub type Protocol = tcp | udp
pub type PortNumber = Int where 1 <= it <= 65535

// One device opening a connection to another. The replies count as part of it.
pub data Connection { from: Device, to: Device, protocol: Protocol, port: PortNumber }

// Whether allowing this connection lets `attempt` through.
pub fn Connection.covers(self, attempt: Connection) -> Bool {
  @joins(attempt.from, attempt.to) and @protocol == attempt.protocol and @port == attempt.port
}

pub fn Connection.joins(self, from: Device, to: Device) -> Bool {
  @to == to and @from.stands_for(from)
}

pub data Service { name: Text, needs: List<Connection> }

pub fn Service.joins(self, from: Device, to: Device) -> Bool {
  @needs.any(need => need.joins(from, to))
}

pub fn Service.involves(self, device: Device) -> Bool {
  @needs.any(need => need.from == device or need.to == device)
}

pub data Network { zones: Map<Device, Zone> = Map(), services: List<Service> = [] }

// A device that hasn't been placed has a zone to itself, and so does every outside party.
pub fn Network.zone_of(self, device: Device) -> Zone {
  if device.is_outside { :own } else { @zones.get(device) else :own }
}

pub fn Network.members(self, zone: Zone) -> List<Device> {
  claim every device: Device { result.has(device) == (@zone_of(device) == zone) }

  Device.all.filter(device => @zone_of(device) == zone)
}

pub fn Network.share_zone(self, a: Device, b: Device) -> Bool {
  zone = @zone_of(a)
  zone != :own and zone == @zone_of(b)
}

// Whether `from` can open any connection to `to`, with no device in between.
pub fn Network.joins(self, from: Device, to: Device) -> Bool {
  @share_zone(from, to) or @services.any(service => service.joins(from, to))
}

pub spec fn Network.has_no_hop_beyond(self, other: Network) -> Bool {
  every from: Device {
    every to: Device { other.joins(from, to) or not @joins(from, to) }
  }
}

// The devices that are one hop on from `from`, found in a single pass over the services.
pub fn Network.neighbors(self, from: Device) -> List<Device> {
  claim every to: Device { result.has(to) == @joins(from, to) }

  zone = @zone_of(from)
  var found = if zone == :own { List<Device>() } else { @members(zone) }
  for at, service in @services {
    invariant every to: Device {
      found.has(to) == (@share_zone(from, to) or @services[..at].any(done => done.joins(from, to)))
    }

    service.add_destinations(from, edit found)
  }

  found
}

fn Service.add_destinations(self, from: Device, edit found: List<Device>) {
  claim every to: Device { found.has(to) == ((old found).has(to) or @joins(from, to)) }

  for need in @needs {
    if need.from.stands_for(from) { found.push(need.to) }
  }
}

pub fn Network.services_joining(self, from: Device, to: Device) -> List<Service> {
  @services.filter(service => service.joins(from, to))
}

pub fn Network.with_service(take self, service: Service) -> Network {
  claim every other: Service {
    result.services.has(other) == (@services.has(other) or other == service)
  }

  claim identical(result.zones, @zones)

  var changed = self
  if not changed.services.has(service) { changed.services.push(service) }
  changed
}

pub fn Network.without_service(take self, service: Service) -> Network {
  claim every other: Service {
    result.services.has(other) == (@services.has(other) and other != service)
  }

  claim identical(result.zones, @zones)

  var changed = self
  changed.services.retain(other => other != service)
  changed
}

pub fn Network.with_device(take self, device: Device, zone: Zone) -> Network {
  claim every other: Device {
    result.zones.get(other) == if other == device { some(zone) } else { @zones.get(other) }
  }

  claim identical(result.services, @services)

  var changed = self
  changed.zones[device] = zone
  changed
}

pub fn Network.without_device(take self, device: Device) -> Network {
  claim every other: Device {
    result.zones.get(other) == if other == device { none } else { @zones.get(other) }
  }

  claim identical(result.services, @services)

  var changed = self
  _ = changed.zones.swap_remove(device)
  changed
}

pub fn tcp(from: Device, to: Device, port: PortNumber) -> Connection {
  Connection { from, to, protocol: :tcp, port }
}

pub fn udp(from: Device, to: Device, port: PortNumber) -> Connection {
  Connection { from, to, protocol: :udp, port }
}
