// The things that a network joins up, and the zones that they can be wired into.

// A device stands for all of its kind, so `cameras` is every camera on the site. The outside
// parties are devices too, since a route can start from one or pass through it.
pub table Device   | label: Str          | noun: Str               | is_plural: Bool | is_outside: Bool {
  guests           | "Guests"            | "guests"                | true            | false
  screens          | "TV screens"        | "the TV screens"        | true            | false
  printer          | "Printer"           | "the printer"           | false           | false
  file_server      | "File server"       | "the file server"       | false           | false
  office_pc        | "Office PC"         | "the office PC"         | false           | false
  front_desk       | "Front desk"        | "the front desk"        | false           | false
  tablets          | "Staff tablets"     | "the staff tablets"     | true            | false
  phones           | "Phones"            | "the phones"            | true            | false
  till             | "Till"              | "the till"              | false           | false
  terminals        | "Payment terminals" | "the payment terminals" | true            | false
  cameras          | "Cameras"           | "the cameras"           | true            | false
  recorder         | "Video recorder"    | "the video recorder"    | false           | false
  locks            | "Door locks"        | "the door locks"        | true            | false
  heating          | "Heating"           | "the heating"           | false           | false
  heating_engineer | "Heating engineer"  | "the heating engineer"  | false           | true
  camera_vendor    | "Camera vendor"     | "the camera vendor"     | false           | true
  card_processor   | "Card processor"    | "the card processor"    | false           | true
  phone_carrier    | "Phone carrier"     | "the phone carrier"     | false           | true
  bookings         | "Booking system"    | "the booking system"    | false           | true
  it_support       | "IT support"        | "IT support"            | false           | true
  cloud_office     | "Cloud office"      | "the cloud office"      | false           | true
  internet         | "Internet"          | "the internet"          | false           | true
}

// An outside party with a name, and so with addresses of its own. The internet is everyone else.
pub fn Device.is_named_party(self) -> Bool { @is_outside and self != :internet }

// Whether a rule for traffic from this device also lets in traffic from `source`. A port that's
// open to the internet is open to every outside party, since they're on the internet too.
pub fn Device.stands_for(self, source: Device) -> Bool {
  self == source or (self == :internet and source.is_outside)
}

// Devices in one zone talk through the switch, where the firewall can't stop them. The exception is
// `own`, which gives each of its devices a zone to itself.
pub table Zone | label: Str {
  guest        | "Guest zone"
  office       | "Office zone"
  staff        | "Staff zone"
  payments     | "Payments zone"
  security     | "Security zone"
  building     | "Building zone"
  own          | "Own zone"
}
