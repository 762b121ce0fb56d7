// Sites to start from. Each has a trap or two waiting in the catalog.
import ./catalog { service_named }
import ./devices { Device, Zone }
import ./network { Network }
import ./plan { Plan }
import ./separations { Separation }
import ./sites { Site }

pub const samples: List<Site> = [hotel, cafe, hostel]
pub const blank = Site { name: "New site", plan: Plan(Network {}, []) }

pub const hotel = sample(
  "Harbor View Hotel",
  [
    (:guest, [:guests, :screens]),
    (:office, [:printer, :file_server, :office_pc, :front_desk]),
    (:payments, [:terminals]),
    (:security, [:cameras, :recorder]),
    (:building, [:locks]),
  ],
  [
    "Guest Wi-Fi",
    "Streaming TV",
    "Office internet",
    "Office printing",
    "Online bookings",
    "Card payments",
    "Charge from the front desk",
    "Camera recording",
    "Footage archive",
    "Key cards",
  ],
  [(:guests, :terminals), (:camera_vendor, :locks), (:internet, :cameras)],
)

pub const cafe = sample(
  "Corner Café",
  [
    (:guest, [:guests]),
    (:staff, [:printer, :tablets]),
    (:payments, [:till, :terminals]),
    (:own, [:office_pc]),
  ],
  [
    "Guest Wi-Fi",
    "Office internet",
    "Charge from the till",
    "Orders from tablets",
    "Kitchen tickets",
  ],
  [(:guests, :terminals), (:guests, :office_pc), (:it_support, :terminals)],
)

// The last installer said yes to everything, so two of the owner's separations start out waiting.
pub const hostel = sample(
  "Old Mill Hostel, as inherited",
  [
    (:guest, [:guests, :screens]),
    (:office, [:file_server, :office_pc, :front_desk]),
    (:payments, [:till, :terminals]),
    (:security, [:cameras, :recorder]),
    (:building, [:locks, :heating]),
    (:own, [:printer]),
  ],
  [
    "Guest Wi-Fi",
    "Guest printing",
    "Bill on the TV",
    "Office printing",
    "Scan to the office",
    "Nightly backup",
    "Charge from the front desk",
    "Camera recording",
    "Camera vendor login",
    "Footage archive",
    "Key cards",
    "Heating engineer login",
  ],
  [(:guests, :terminals), (:heating_engineer, :locks), (:internet, :cameras)],
)

fn sample(
  name: Str,
  zones: [(Zone, List<Device>)],
  services: [Str],
  apart: [(Device, Device)],
) -> Site {
  var network = Network { services: services.map(service_named) }
  for (zone, members) in zones {
    for device in members { network.zones[device] = zone }
  }

  Site { name, plan: Plan(network, apart.map(((from, to)) => Separation { from, to })) }
}

test "only the inherited site starts with separations that wait" {
  expect samples.map(site => site.plan.waiting.size) == [0, 0, 2]
  expect samples.map(site => site.plan.in_force.size) == [3, 3, 1]
}
