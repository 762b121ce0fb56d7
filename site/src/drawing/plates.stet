// The figures draw each zone as a plate, with its devices standing on it.
import ../rules/devices { Device, Zone }
import ../rules/network { Network }

pub type Ground = outside | zone(Zone)

pub fn ground_of(network: Network, device: Device) -> Ground {
  if device.is_outside { :outside } else { :zone(network.zone_of(device)) }
}

pub fn Ground.label(self) -> Text {
  if self is :zone(zone) { zone.label } else { "Outside" }
}

// The class that sets a plate's color.
pub fn Ground.tint(self) -> HtmlName {
  if self is :zone(zone) { "tint-{zone.name}" } else { "tint-outside" }
}

pub data Plate { ground: Ground, devices: List<Device> }

// Keeps the devices in order. Neighbors go on one plate if they share a zone, or are both outside.
pub fn plates_under(network: Network, devices: [Device]) -> List<Plate> {
  var plates = List<Plate>()
  for device in devices {
    ground = ground_of(network, device)
    if ground != :zone(:own) and plates.last()?.ground == ground {
      plates[plates.size - 1].devices.push(device)
    } else {
      plates.push(Plate { ground, devices: [device] })
    }
  }

  plates
}

test "devices with their own zones never share a plate" {
  site = Network {}.with_device(:printer, :office).with_device(:till, :office)
  plates = plates_under(site, [:guests, :screens, :printer, :till, :bookings, :internet])
  expect plates.map(plate => Int(plate.devices.size)) == [1, 1, 2, 2]
}
