// Sites to start from. Each has a trap or two waiting in the catalog.
import ./addresses { Block }
import ./catalog { service_named }
import ./devices { Device, Zone }
import ./network { Network }
import ./numbers { Number, Vlan }
import ./plan { Plan }
import ./separations { Separation }
import ./sites { Site }

pub const samples: List<Site> = [hotel, cafe, hostel, wired_hotel]
pub const blank = Site { name: "New site", plan: Plan(Network {}, []) }

pub const hotel = sample(
  "Harbor View Hotel",
  [
    (:guest, [:guests, :screens]),
    (:office, [:printer, :file_server, :office_pc, :front_desk]),
    (:payments, [:terminals]),
    (:security, [:cameras, :recorder]),
    (:building, [:locks]),
  ],
  [
    "Guest Wi-Fi",
    "Streaming TV",
    "Office internet",
    "Office printing",
    "Online bookings",
    "Card payments",
    "Charge from the front desk",
    "Camera recording",
    "Footage archive",
    "Key cards",
  ],
  [(:guests, :terminals), (:camera_vendor, :locks), (:internet, :cameras)],
)

pub const wired_hotel = numbered(
  Site { ..hotel, name: "Harbor View Hotel, as wired" },
  [
    (:guest, 10, "10.0.8.0/22"),
    (:office, 20, "10.0.20.0/24"),
    (:payments, 30, "10.0.30.0/28"),
    (:security, 40, "10.0.40.0/24"),
    (:building, 50, "10.0.50.0/24"),
  ],
  [
    (:guests, "10.0.9.0-10.0.11.254"),
    (:screens, "10.0.8.10-10.0.8.59"),
    (:printer, "10.0.20.5"),
    (:file_server, "10.0.20.6"),
    (:office_pc, "10.0.20.10"),
    (:front_desk, "10.0.20.11"),
    (:terminals, "10.0.30.2-10.0.30.5"),
    (:cameras, "10.0.40.20-10.0.40.39"),
    (:recorder, "10.0.40.2"),
    (:locks, "10.0.50.10-10.0.50.69"),
    (:camera_vendor, "198.51.100.7"),
    (:card_processor, "203.0.113.0/26, 203.0.113.200"),
    (:bookings, "192.0.2.16-192.0.2.31"),
  ],
)

pub const cafe = sample(
  "Corner Café",
  [
    (:guest, [:guests]),
    (:staff, [:printer, :tablets]),
    (:payments, [:till, :terminals]),
    (:own, [:office_pc]),
  ],
  [
    "Guest Wi-Fi",
    "Office internet",
    "Charge from the till",
    "Orders from tablets",
    "Kitchen tickets",
  ],
  [(:guests, :terminals), (:guests, :office_pc), (:it_support, :terminals)],
)

// The last installer said yes to everything, so two of the owner's separations start out waiting.
pub const hostel = sample(
  "Old Mill Hostel, as inherited",
  [
    (:guest, [:guests, :screens]),
    (:office, [:file_server, :office_pc, :front_desk]),
    (:payments, [:till, :terminals]),
    (:security, [:cameras, :recorder]),
    (:building, [:locks, :heating]),
    (:own, [:printer]),
  ],
  [
    "Guest Wi-Fi",
    "Guest printing",
    "Bill on the TV",
    "Office printing",
    "Scan to the office",
    "Nightly backup",
    "Charge from the front desk",
    "Camera recording",
    "Camera vendor login",
    "Footage archive",
    "Key cards",
    "Heating engineer login",
  ],
  [(:guests, :terminals), (:heating_engineer, :locks), (:internet, :cameras)],
)

fn sample(
  name: Str,
  zones: [(Zone, List<Device>)],
  services: [Str],
  apart: [(Device, Device)],
) -> Site {
  var network = Network { services: services.map(service_named) }
  for (zone, members) in zones {
    for device in members { network.zones[device] = zone }
  }

  Site { name, plan: Plan(network, apart.map(((from, to)) => Separation { from, to })) }
}

fn numbered(take site: Site, zones: [(Zone, Vlan, Str)], devices: [(Device, Str)]) -> Site {
  var numbers = List<Number>()
  for (zone, vlan, subnet) in zones {
    numbers += [Number.vlan(:shared(zone), vlan), Number.subnet(:shared(zone), block(subnet))]
  }

  for (device, text) in devices {
    numbers.push(:addresses(device, text.split(',').list().map(block)))
  }

  for number in numbers {
    if site.plan.enter(number) is not none { panic("a sample's number was refused") }
  }

  site
}

fn block(text: Str) -> Block { Block.read(text) else panic("a sample has a typo") }

test "only the inherited site starts with separations that wait" {
  expect samples.map(site => site.plan.waiting.size) == [0, 0, 2, 0]
  expect samples.map(site => site.plan.in_force.size) == [3, 3, 1, 3]
}
