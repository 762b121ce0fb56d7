// The parts catalog: the services that small sites ask for, and the connections that each needs.
import ./network { Connection, Service, tcp, udp }

pub table Section | label: Str {
  guests          | "Guests"
  office          | "Office"
  payments        | "Payments"
  security        | "Cameras"
  building        | "Doors and heating"
}

// `alternative` names a part that does much the same job by a safer path.
pub data Part { section: Section, service: Service, purpose: Text, alternative: Text? }

pub const parts: List<Part> =
  guest_parts() + office_parts() + payment_parts() + security_parts() + building_parts()

// An exception that the installer wrote herself has no part.
pub fn part_for(service: Service) -> Part? { parts.first_where(part => part.service == service) }

pub fn service_named(name: Str) -> Service {
  parts.first_where(part => part.service.name == name)?.service else panic("no part has this name")
}

pub fn alternative_to(service: Service) -> Service? {
  service_named(try (try part_for(service)).alternative)
}

fn entry(
  section: Section,
  name: Str,
  purpose: Str,
  needs: [Connection],
  alternative: Text? = none,
) -> Part {
  Part { section, service: Service { name, needs }, purpose, alternative }
}

fn guest_parts() -> List<Part> {
  [
    entry(:guests, "Guest Wi-Fi", "Guests browse the web.", [
      tcp(:guests, :internet, 443), tcp(:guests, :internet, 80), udp(:guests, :internet, 53),
    ]),
    entry(
      :guests,
      "Guest printing",
      "Guests send boarding passes straight to the printer.",
      [tcp(:guests, :printer, 631)],
      alternative: "Printing by email",
    ),
    entry(:guests, "Printing by email", "Guests email a file, and the printer collects it.", [
      tcp(:guests, :internet, 443), tcp(:printer, :cloud_office, 993),
    ]),
    entry(:guests, "Casting to the TV", "Guests play their own films on the screens.", [
      tcp(:guests, :screens, 8009),
    ]),
    entry(:guests, "Streaming TV", "The screens fetch channels and updates.", [
      tcp(:screens, :internet, 443), udp(:screens, :internet, 53),
    ]),
    entry(
      :guests,
      "Bill on the TV",
      "The screens ask the front desk for the room's bill.",
      [tcp(:screens, :front_desk, 8443)],
      alternative: "Bill from the cloud",
    ),
    entry(
      :guests,
      "Bill from the cloud",
      "The screens ask the booking system for the room's bill.",
      [tcp(:screens, :bookings, 443)],
    ),
  ]
}

fn office_parts() -> List<Part> {
  [
    entry(:office, "Office internet", "Web and email on the office PC.", [
      tcp(:office_pc, :internet, 443), udp(:office_pc, :internet, 53),
    ]),
    entry(:office, "Office printing", "The office and the front desk print.", [
      tcp(:office_pc, :printer, 631), tcp(:front_desk, :printer, 631),
    ]),
    entry(
      :office,
      "Scan to the office",
      "The printer drops scans in a shared folder.",
      [tcp(:printer, :file_server, 445)],
      alternative: "Scan to email",
    ),
    entry(:office, "Scan to email", "The printer sends scans out as email.", [
      tcp(:printer, :cloud_office, 587),
    ]),
    entry(:office, "Shared files", "Rotas and invoices live on the file server.", [
      tcp(:office_pc, :file_server, 445), tcp(:front_desk, :file_server, 445),
    ]),
    entry(:office, "Nightly backup", "The office PC copies to the server, which copies off site.", [
      tcp(:office_pc, :file_server, 445), tcp(:file_server, :cloud_office, 443),
    ]),
    entry(:office, "Remote IT support", "The support firm takes over the office PC to fix it.", [
      tcp(:it_support, :office_pc, 3389),
    ]),
    entry(:office, "Online bookings", "The front desk keeps the booking system up to date.", [
      tcp(:front_desk, :bookings, 443),
    ]),
    entry(:office, "Internet phones", "Calls go through the phone carrier.", [
      tcp(:phones, :phone_carrier, 5061), udp(:phone_carrier, :phones, 5004),
    ]),
    entry(:office, "Call billing", "The phones add calls to the room's bill.", [
      tcp(:phones, :front_desk, 5010),
    ]),
  ]
}

fn payment_parts() -> List<Part> {
  to_processor = tcp(:terminals, :card_processor, 443)
  [
    entry(:payments, "Card payments", "The terminals ask the processor to approve each card.", [
      to_processor,
    ]),
    entry(
      :payments,
      "Charge from the front desk",
      "The desk sends the amount, so nobody keys it in twice.",
      [tcp(:front_desk, :terminals, 8443), to_processor],
    ),
    entry(:payments, "Charge from the till", "The till sends the amount to a terminal.", [
      tcp(:till, :terminals, 8443),
      to_processor,
    ]),
    entry(:payments, "Charge to the room", "The bar's till adds drinks to the room's bill.", [
      tcp(:till, :front_desk, 5010),
    ]),
    entry(:payments, "Orders from tablets", "Staff take orders at the table.", [
      tcp(:tablets, :till, 8080),
    ]),
    entry(:payments, "Kitchen tickets", "The till prints each order.", [
      tcp(:till, :printer, 9100),
    ]),
  ]
}

fn security_parts() -> List<Part> {
  [
    entry(:security, "Camera recording", "The cameras stream to the recorder.", [
      tcp(:cameras, :recorder, 554),
    ]),
    entry(
      :security,
      "Camera vendor login",
      "The vendor logs in to service the recorder.",
      [tcp(:camera_vendor, :recorder, 443), tcp(:camera_vendor, :recorder, 22)],
      alternative: "Recorder health reports",
    ),
    entry(
      :security,
      "Recorder health reports",
      "The recorder reports faults and fetches its own updates.",
      [tcp(:recorder, :camera_vendor, 443)],
    ),
    entry(:security, "Cameras at the front desk", "The night porter watches the doors.", [
      tcp(:front_desk, :recorder, 443),
    ]),
    entry(:security, "Cameras from anywhere", "A forwarded port lets the owner watch from home.", [
      tcp(:internet, :recorder, 443),
    ]),
    entry(
      :security,
      "Footage archive",
      "The recorder copies old footage to the file server.",
      [tcp(:recorder, :file_server, 445)],
      alternative: "Footage collection",
    ),
    entry(
      :security,
      "Footage collection",
      "The file server fetches old footage from the recorder.",
      [tcp(:file_server, :recorder, 443)],
    ),
  ]
}

fn building_parts() -> List<Part> {
  [
    entry(:building, "Key cards", "The front desk tells the locks which cards to accept.", [
      tcp(:front_desk, :locks, 4001),
    ]),
    entry(
      :building,
      "Phone as room key",
      "A guest's phone opens the door over Wi-Fi.",
      [tcp(:guests, :locks, 8443)],
      alternative: "Room keys from the cloud",
    ),
    entry(
      :building,
      "Room keys from the cloud",
      "The phone and the lock each fetch the key for themselves.",
      [tcp(:guests, :internet, 443), tcp(:locks, :bookings, 443)],
    ),
    entry(
      :building,
      "Video of forced doors",
      "A forced lock tells the recorder to keep that minute.",
      [tcp(:locks, :recorder, 8080)],
    ),
    entry(
      :building,
      "Heat booked rooms",
      "The heating asks the front desk which rooms are taken.",
      [tcp(:heating, :front_desk, 5010)],
    ),
    entry(:building, "Heating engineer login", "The engineer adjusts the boiler without a visit.", [
      tcp(:heating_engineer, :heating, 443),
    ]),
  ]
}

test "every part has a name of its own, and every alternative exists" {
  expect Set.of(parts.map(part => part.service.name)).size == parts.size
  expect parts.count(part => alternative_to(part.service) is not none) == 6
}
