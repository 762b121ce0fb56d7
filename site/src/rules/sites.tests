import ./desk { Desk, read_desk }
import ./devices { Device, Zone }
import ./helpers { Builder, given, link, subnet_for }
import ./network { Network, Service, tcp, udp }
import ./samples
import ./separations { Separation }

// The files in old_saves/ stand for those that installers already have, so never edit or regenerate
// one. If the format changes, add another.
const every_name_file: Str = embed "old_saves/every_name.json"

test "an old file that names every device, zone and protocol loads as the site that it was" {
  loaded = read_site(every_name_file) else panic("it was refused")
  expect loaded.name == `L'Étoile "Annex" ☆`
  places: List<(Zone, List<Device>)> = [
    (:guest, [:guests, :screens]),
    (:office, [:file_server, :office_pc, :front_desk]),
    (:staff, [:tablets]),
    (:payments, [:till, :terminals]),
    (:security, [:cameras, :recorder]),
    (:building, [:locks]),
    (:own, [:printer, :heating]),
  ]

  for (zone, members) in places {
    expect Device.all.filter(device => loaded.plan.network.zones.get(device) == zone) == members
  }

  expect loaded.plan.network.services == [
    Service {
      name: "Calls",
      needs: [tcp(:phones, :phone_carrier, 5061), udp(:phone_carrier, :phones, 5004)],
    },
    Service {
      name: "Support",
      needs: [udp(:heating_engineer, :heating, 1), tcp(:it_support, :office_pc, 65535)],
    },
    Service { name: "Support", needs: [tcp(:internet, :recorder, 22)] },
    Service {
      name: "Réservations",
      needs: [tcp(:front_desk, :bookings, 443), tcp(:printer, :cloud_office, 587)],
    },
  ]
  expect loaded.plan.in_force == [
    Separation { from: :guests, to: :terminals },
    Separation { from: :heating_engineer, to: :printer },
    Separation { from: :card_processor, to: :front_desk },
  ]
  expect loaded.plan.waiting == [
    Separation { from: :camera_vendor, to: :cameras },
    Separation { from: :it_support, to: :bookings },
  ]
}

test "a file with a mistake in it is refused, and not loaded in part" {
  separation = `{"from": "guests", "to": "terminals"},`
  service = `{"name": "Twice", "needs": []},`
  for (right, wrong) in [
    ("65535", "65536"),
    (`"port": 1}`, `"port": 0}`),
    (`"udp"`, `"icmp"`),
    (`"till"`, `"toaster"`),
    (`"staff"`, `"cellar"`),
    (`"separations"`, `"apart"`),
    (`"to": "terminals"`, `"to": "guests"`),
    (separation, separation + separation),
    (`"services": [`, `"services": [` + service + service),
  ] {
    text = every_name_file.replace(right, wrong)
    expect read_site(text) is none and read_desk(text) is none
  }
}

test "every sample reads back as it was saved" {
  for saved in samples.samples { expect read_site(json.encode(saved)) == saved }
}

test "a file that's edited to break a separation loads with that separation waiting" {
  apart = Separation { from: :guests, to: :till }
  text = json.encode(Site {
    name: "Inn",
    plan: Plan(Network { services: [link(:guests, :printer)] }, [apart]),
  })

  loaded = read_site(text.replace("printer", "till")) else panic("it was refused")
  expect loaded.plan.waiting == [apart] and loaded.plan.in_force.is_empty()
}

test "a site with an old and a new edition of one part still loads" {
  editions =
    [link(:guests, :printer), link(:guests, :screens)].map(it => Service { ..it, name: "Part" })
  saved = Site { name: "Inn", plan: Plan(Network { services: editions }, []) }
  expect read_site(json.encode(saved)) == saved
}

test "whatever the page saves reads back, from a file or from the browser" (seed: Int, name: Text) {
  var builder = Builder(seed)
  saved = Site { name, plan: builder.plan() }
  kept = Desk { ..Desk(saved), set_aside: [samples.blank, Site { name, plan: builder.plan() }] }
  expect read_site(json.encode(saved)) == saved
  expect read_desk(json.encode(kept)) == kept and read_desk(json.encode(saved)) == Desk(saved)
}

test "a saved site with numbers reads back, from a file or from the browser" (seed: Int) {
  var builder = Builder(seed)
  saved = Site { name: "Inn", plan: builder.numbered_plan() }
  kept = Desk { ..Desk(saved), set_aside: [Site { name: "Annex", plan: builder.numbered_plan() }] }
  expect read_site(json.encode(saved)) == saved and read_desk(json.encode(kept)) == kept
}

const numbered_file: Str = embed "old_saves/numbers.json"

test "an old file with each kind of number loads with them all" {
  loaded = read_site(numbered_file) else panic("it was refused")
  expect loaded.plan.numbers == [
    :vlan(:shared(:office), 1),
    :vlan(:own(:phones), 4094),
    subnet_for(:shared(:office), "10.0.20.0/24"),
    subnet_for(:own(:phones), "192.168.7.0/30"),
    given(:printer, "10.0.20.5"),
    given(:office_pc, "10.0.20.10-10.0.20.19"),
    given(:phones, "192.168.7.1"),
    given(:it_support, "198.51.100.7"),
    given(:card_processor, "203.0.113.0/26, 203.0.113.200, 192.0.2.16-192.0.2.31"),
  ]
}

test "a file whose numbers break a rule is refused whole" {
  vlan = `{"vlan": [{"shared": "office"}, 1]},`
  for (right, wrong) in [
    ("4094", "4095"),
    ("4094", "0"),
    ("4094", "1"),
    (vlan, vlan + vlan),
    (vlan, vlan + vlan.replace("1", "2")),
    (vlan, vlan.replace("office", "staff")),
    (vlan, vlan.replace("office", "own")),
    (`{"own": "phones"}, 4094`, `{"own": "printer"}, 4094`),
    (`"to": "phones"`, `"to": "till"`),
    (`["printer", "office"]`, `["printer", "staff"]`),
    (`{"subnet": [{"shared": "office"}, "10.0.20.0/24"]},`, ""),
    ("192.168.7.", "192.169.7."),
    ("192.168.7.", "10.0.20."),
    ("10.0.20.0/24", "10.0.20.1/24"),
    ("10.0.20.5", "10.0.20.19"),
    ("10.0.20.5", "10.0.20.05"),
    ("10.0.20.5", "10.0.20.255"),
    (`"10.0.20.5"`, `"10.0.20.5", "10.0.20.6"`),
    (`"10.0.20.5"`, ""),
    (`"198.51.100.7"`, ""),
    ("198.51.100.7", "192.0.2.31"),
    ("198.51.100.7", "10.9.9.9"),
    ("198.51.100.7", "127.0.0.1"),
    ("it_support", "internet"),
  ] {
    text = numbered_file.replace(right, wrong)
    expect (read_site(text) is none and read_desk(text) is none, wrong) == (true, wrong)
  }
}
