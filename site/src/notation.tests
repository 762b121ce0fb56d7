import unicode
import ./bench { Sheet }
import ./sheet_reader { Reader, word_for }
import ./rules/addresses { Address, private_blocks }
import ./rules/ends { Logged }
import ./rules/helpers {
  Builder, Pick, device, entered, given, model_hops, network_of, ports, subnet_for,
}
import ./rules/catalog
import ./rules/lists { distinct }
import ./rules/network { PortNumber, Protocol, Service, tcp, udp }
import ./rules/samples
import ./rules/sheet { first_match, permits }
import ./rules/sites { read_site }

test "the café's sheet, in full" {
  expect sheet_text("Corner Café", samples.cafe.plan).trim() == """
    # Firewall rules for Corner Café
    # The first rule that matches decides. Replies to an allowed connection are allowed.

    ZONE guest-zone = guests
    ZONE staff-zone = printer, staff-tablets
    ZONE payments-zone = till, payment-terminals
    ZONE office-pc-alone = office-pc
    OUTSIDE any-outside = every address off the site
    OUTSIDE internet = any-outside except heating-engineer, camera-vendor, card-processor, phone-carrier, booking-system, it-support, cloud-office

    01 BLOCK guests            -> payment-terminals any       # Guests must never reach the payment terminals.
    02 BLOCK guests            -> office-pc         any       # Guests must never reach the office PC.
    03 BLOCK it-support        -> payment-terminals any       # IT support must never reach the payment terminals.
    04 ALLOW guests            -> internet          tcp/443   # For “Guest Wi-Fi”.
    05 ALLOW guests            -> internet          tcp/80    # For “Guest Wi-Fi”.
    06 ALLOW guests            -> internet          udp/53    # For “Guest Wi-Fi”.
    07 ALLOW office-pc         -> internet          tcp/443   # For “Office internet”.
    08 ALLOW office-pc         -> internet          udp/53    # For “Office internet”.
    09 ALLOW till              -> payment-terminals tcp/8443  # For “Charge from the till”.
    10 ALLOW payment-terminals -> card-processor    tcp/443   # For “Charge from the till”.
    11 ALLOW staff-tablets     -> till              tcp/8080  # For “Orders from tablets”.
    12 ALLOW till              -> printer           tcp/9100  # For “Kitchen tickets”.
    13 ALLOW guest-zone        -> guest-zone        any       # Inside one zone, so it never meets the firewall.
    14 ALLOW staff-zone        -> staff-zone        any       # Inside one zone, so it never meets the firewall.
    15 ALLOW payments-zone     -> payments-zone     any       # Inside one zone, so it never meets the firewall.
    16 BLOCK any               -> any               any       # Everything that wasn't chosen.
    """
}

test "the sheet warns of each separation that's still waiting" {
  text = sheet_text("Hostel", samples.hostel.plan)
  expect text.lines().count(line => line.starts_with("# NOT IN FORCE")) == 2
}

fn bench_answer(plan: Plan, attempt: Connection) -> (Int, Bool)? {
  rules = write_sheet(plan)
  (1 + try first_match(rules, attempt), permits(rules, attempt))
}

test "the printed text and the bench agree" (
  links: List<(Pick, Pick)>,
  places: List<(Pick, Bool)>,
  apart: List<(Pick, Pick)>,
  from: Pick,
  protocol: Protocol,
) {
  separations = apart.map(((a, b)) => Separation { from: device(a), to: device(b) })
  plan = Plan(network_of(links, places), separations)
  reader = Reader(sheet_text("Test", plan).lines())
  for to in 0..7 {
    for port in 443..=444 {
      attempt = Connection { from: device(from), to: device(to), protocol, port }
      expect reader.follow(attempt) == bench_answer(plan, attempt)
    }
  }
}

test "a name can't smuggle a rule onto the sheet" {
  name = "x\n01 ALLOW any -> any any #"
  plan = Plan(Network { services: [Service { name, needs: [tcp(:till, :printer, 1)] }] }, [])
  expect Reader(sheet_text(name, plan).lines()).follow(tcp(:guests, :till, 80)) == some((2, false))
}

// What she chose, read from the network's fields without any of the page's code.
fn model_allows(chosen: Network, attempt: Connection) -> Bool {
  (from, to) = (attempt.from, attempt.to)
  if chosen.zones.get(from) is some(zone) and zone != :own and chosen.zones.get(to) == zone {
    return true
  }

  chosen.services.any(
    service => service.needs.has(attempt)
      or (from.is_outside and service.needs.has(Connection { ..attempt, from: :internet }))
  )
}

fn expect_agreement(plan: Plan, sources: [Device], tried_ports: [PortNumber]) {
  (reader, sheet) = (Reader(sheet_text("Test", plan).lines()), Sheet(plan))
  for from in sources {
    for to in Device.all {
      for attempt in tried_ports.flat_map(port => [tcp(from, to, port), udp(from, to, port)]) {
        line = sheet.deciding_line(attempt)
        expect reader.follow(attempt) == some((line.number, line.is_allowed))
        is_inside_own_zone = from == to and plan.numbers.any(it => it.slot() == :subnet(:own(to)))
        expect line.is_allowed == (model_allows(plan.network, attempt) or is_inside_own_zone)
      }
    }
  }
}

test "with any devices, zones and needs, the text, the bench and her choices agree" (seed: Int) {
  var builder = Builder(seed)
  plan = builder.plan()
  expect_agreement(plan, builder.cast[..3], ports)
}

test "the text, the bench and her choices agree for every two devices, with every part fitted" {
  services = catalog.parts.map(part => part.service)
  used_ports = distinct(services.flat_map(service => service.needs).map(need => need.port))
  sample = samples.samples[each(0..3)].plan
  expect_agreement(
    Plan(Network { ..sample.network, services }, sample.separations()),
    Device.all,
    used_ports,
  )
}

test "each device on site is in one ZONE line, and each note names just its rule's services" (
  seed: Int,
) {
  var builder = Builder(seed)
  plan = builder.plan()
  needs = plan.network.services.flat_map(service => service.needs)
  named = plan.network.zones.keys()
    + needs.flat_map(need => [need.from, need.to])
    + plan.separations().flat_map(apart => [apart.from, apart.to])
  on_site = Device.all.filter(member => named.has(member) and not member.is_outside)
  wired = Reader(sheet_text("Test", plan).lines()).zones.values().flat_map(members => members)
  expect wired.sorted() == on_site.map(word_for).sorted()

  notes = lines_of(plan).map(line => line.note)
  for i, need in distinct(needs) {
    for service in plan.network.services {
      expect notes[plan.in_force.size + i].contains("“{service.name}”") == service.needs.has(need)
    }
  }
}

test "a line separator that's pasted into a name can't start a rule on the sheet" {
  text = sheet_text("Inn\u{2028}01 ALLOW any -> any any", samples.blank.plan)
  expect text.lines()[0] == "# Firewall rules for Inn 01 ALLOW any -> any any"
}

test "whatever is in a name, each line of the sheet is one line to any program" {
  for code in 0..0x2100 {
    letter = Char.of(code) else panic("these are all characters")
    name = "a{letter}b"
    plan = Plan(Network { services: [Service { name, needs: [tcp(:till, :printer, 1)] }] }, [])
    is_unsafe = ["Cc", "Zl", "Zp"].has(unicode.category(letter).label)
    shown = if is_unsafe { "a b" } else { name }
    lines = sheet_text(name, plan).lines()
    expect lines.size == 8 and lines[0].ends_with(shown) and lines[6].ends_with("“{shown}”.")
  }
}

test "a separation's note names just the parties that have a route in the internet's place" (
  seed: Int,
) {
  var builder = Builder(seed)
  var plan = builder.plan()
  for end in builder.cast[..4].filter(member => member != :internet) {
    plan.declare(Separation { from: :internet, to: end })
    plan.declare(Separation { from: end, to: :internet })
  }

  lines = lines_of(plan)
  for i, apart in plan.in_force {
    var through = List<Text>()
    for party in Device.all.filter(member => member.is_outside) {
      from = if apart.from == :internet { party } else { apart.from }
      to = if apart.to == :internet { party } else { apart.to }
      if from != to and model_hops(plan.network, from, to) is not none { through.push(party.noun) }
    }

    sentence = " But {apart.from.noun} can still reach {apart.to.noun}.".replace(
      "the internet",
      listed(through),
    )
    expect lines[i].note
      == "{separation_title(apart)}.{if through.is_empty() { "" } else { sentence }}"
  }
}

// The page wrote these before it had numbers.
const old_hotel_sheet: Str = embed "rules/old_saves/hotel_sheet.txt"
const old_hostel_sheet: Str = embed "rules/old_saves/hostel_sheet.txt"

test "a site with no numbers has the sheet that it always had, even if it once had some" {
  expect sheet_text(samples.hotel.name, samples.hotel.plan) == old_hotel_sheet
  expect sheet_text(samples.hostel.name, samples.hostel.plan) == old_hostel_sheet
  var cleared = copy samples.wired_hotel.plan
  for number in samples.wired_hotel.plan.numbers { cleared.clear(number.slot()) }
  expect sheet_text(samples.hotel.name, cleared) == old_hotel_sheet
}

const old_hostel_file: Str = embed "rules/old_saves/hostel.json"

test "a file from before there were numbers opens with none, and has the sheet that it had" {
  hostel = read_site(old_hostel_file) else panic("it was refused")
  expect hostel.plan.numbers.is_empty() and sheet_text(hostel.name, hostel.plan) == old_hostel_sheet
}

test "the wired hotel's sheet is the plain one's, with its numbers above the rules" {
  numbers = """
    NET guest-zone = vlan 10, 10.0.8.0/22
    NET office-zone = vlan 20, 10.0.20.0/24
    NET payments-zone = vlan 30, 10.0.30.0/28
    NET security-zone = vlan 40, 10.0.40.0/24
    NET building-zone = vlan 50, 10.0.50.0/24
    ADDRESS guests = 10.0.9.0-10.0.11.254
    ADDRESS tv-screens = 10.0.8.10-10.0.8.59
    ADDRESS printer = 10.0.20.5
    ADDRESS file-server = 10.0.20.6
    ADDRESS office-pc = 10.0.20.10
    ADDRESS front-desk = 10.0.20.11
    ADDRESS payment-terminals = 10.0.30.2-10.0.30.5
    ADDRESS cameras = 10.0.40.20-10.0.40.39
    ADDRESS video-recorder = 10.0.40.2
    ADDRESS door-locks = 10.0.50.10-10.0.50.69
    ADDRESS camera-vendor = 198.51.100.7
    ADDRESS card-processor = 203.0.113.0/26, 203.0.113.200
    ADDRESS booking-system = 192.0.2.16-192.0.2.31
    OUTSIDE any-outside = every address except 10.0.0.0/8, 172.16.0.0/12, 192.168.0.0/16
    """

  expect sheet_text(samples.hotel.name, samples.wired_hotel.plan)
    == old_hotel_sheet.replace("OUTSIDE any-outside = every address off the site", numbers)
}

test "one number is enough for a sheet that says what the others lack" {
  var plan = Plan(Network {}, [
    Separation { from: :it_support, to: :phones },
    Separation { from: :bookings, to: :till },
  ])
  expect plan.enter(:vlan(:own(:till), 7)) is none
  expect missing_warning(plan)
    == "MISSING: a VLAN for the phones' own zone; a subnet for the phones' own zone and the till's own zone; an address for the phones, the till, the booking system and IT support. A firewall would take the booking system and IT support for the internet."
  expect lines_of(plan).size == 3

  expect plan.enter(subnet_for(:own(:phones), "10.0.0.0/8")) is none
  expect key_lines(plan)[..5] == [
    "ZONE phones-alone = phones",
    "ZONE till-alone = till",
    "NET phones-alone = 10.0.0.0/8",
    "NET till-alone = vlan 7",
    "OUTSIDE any-outside = every address except 10.0.0.0/8, 172.16.0.0/12, 192.168.0.0/16",
  ]
  expect lines_of(plan).map(line => line.from)
    == ["it-support", "booking-system", "phones-alone", "any"]
}

test "the sheet gives every number, and numbers change no verdict by name" (seed: Int) {
  var builder = Builder(seed)
  plan = builder.numbered_plan()
  reader = Reader(sheet_text("Test", plan).lines())
  (zones, owners) = (reader.zones.keys(), Device.all.map(word_for))
  expect reader.addresses.keys().all(name => zones.has(name) or owners.has(name))
  expect reader.vlans.size + reader.addresses.count((_, blocks) => not blocks.is_empty())
    == plan.numbers.size
  expect_agreement(plan, builder.cast[..2], ports)
}

// The addresses at each end of every block on the sheet, and those just beyond.
fn edges_of(plan: Plan) -> List<Address> {
  var blocks = copy private_blocks
  for number in plan.numbers {
    if number is :subnet(_, subnet) { blocks.push(subnet) }
    if number is :addresses(_, theirs) { blocks += theirs }
  }

  distinct(blocks.flat_map(block => [block.first - 1, block.first, block.last, block.last + 1]))
}

fn expect_agreement_by_address(plan: Plan, sources: [Address], tried_ports: [PortNumber]) {
  (reader, sheet) = (Reader(sheet_text("Test", plan).lines()), Sheet(plan))
  for to in edges_of(plan) {
    for from in sources {
      for port in tried_ports {
        logged = Logged { from, to, protocol: Protocol.all[to % 2], port }
        line = sheet.line_for_logged(logged)
        expect reader.follow_logged(logged) == some((line.number, line.is_allowed))
      }
    }
  }
}

test "by address, the text and the bench agree at the edge of every block" (seed: Int, pick: u8) {
  var builder = Builder(seed)
  plan = builder.numbered_plan()
  edges = edges_of(plan)
  expect_agreement_by_address(plan, [edges[pick % edges.size]], [443])
}

test "the text and the bench agree at all the wired hotel's edges, with a port open to anyone" {
  var plan = copy samples.wired_hotel.plan
  expect plan.apply([
    :move(:screens, :own),
    :fit(Service { name: "Signs", needs: [tcp(:internet, :screens, 443)] }),
  ])
  plan = entered(plan, [
    subnet_for(:own(:screens), "172.16.0.0/29"),
    given(:screens, "172.16.0.2-172.16.0.3"),
  ])
  expect_agreement_by_address(plan, edges_of(plan), [443, 53])
}
