import unicode
import ./bench { Sheet }
import ./sheet_reader { Reader, word_for }
import ./rules/helpers { Builder, Pick, device, model_hops, network_of, ports }
import ./rules/catalog
import ./rules/lists { distinct }
import ./rules/network { PortNumber, Protocol, Service, tcp, udp }
import ./rules/samples
import ./rules/sheet { first_match, permits }

test "the café's sheet, in full" {
  expect sheet_text("Corner Café", samples.cafe.plan).trim() == """
    # Firewall rules for Corner Café
    # The first rule that matches decides. Replies to an allowed connection are allowed.

    ZONE guest-zone = guests
    ZONE staff-zone = printer, staff-tablets
    ZONE payments-zone = till, payment-terminals
    ZONE office-pc-alone = office-pc
    OUTSIDE any-outside = every address off the site
    OUTSIDE internet = any-outside except heating-engineer, camera-vendor, card-processor, phone-carrier, booking-system, it-support, cloud-office

    01 BLOCK guests            -> payment-terminals any       # Guests must never reach the payment terminals.
    02 BLOCK guests            -> office-pc         any       # Guests must never reach the office PC.
    03 BLOCK it-support        -> payment-terminals any       # IT support must never reach the payment terminals.
    04 ALLOW guests            -> internet          tcp/443   # For “Guest Wi-Fi”.
    05 ALLOW guests            -> internet          tcp/80    # For “Guest Wi-Fi”.
    06 ALLOW guests            -> internet          udp/53    # For “Guest Wi-Fi”.
    07 ALLOW office-pc         -> internet          tcp/443   # For “Office internet”.
    08 ALLOW office-pc         -> internet          udp/53    # For “Office internet”.
    09 ALLOW till              -> payment-terminals tcp/8443  # For “Charge from the till”.
    10 ALLOW payment-terminals -> card-processor    tcp/443   # For “Charge from the till”.
    11 ALLOW staff-tablets     -> till              tcp/8080  # For “Orders from tablets”.
    12 ALLOW till              -> printer           tcp/9100  # For “Kitchen tickets”.
    13 ALLOW guest-zone        -> guest-zone        any       # Inside one zone, so it never meets the firewall.
    14 ALLOW staff-zone        -> staff-zone        any       # Inside one zone, so it never meets the firewall.
    15 ALLOW payments-zone     -> payments-zone     any       # Inside one zone, so it never meets the firewall.
    16 BLOCK any               -> any               any       # Everything that wasn't chosen.
    """
}

test "the sheet warns of each separation that's still waiting" {
  text = sheet_text("Hostel", samples.hostel.plan)
  expect text.lines().count(line => line.starts_with("# NOT IN FORCE")) == 2
}

fn bench_answer(plan: Plan, attempt: Connection) -> (Int, Bool)? {
  rules = write_sheet(plan)
  (1 + try first_match(rules, attempt), permits(rules, attempt))
}

test "the printed text and the bench agree" (
  links: List<(Pick, Pick)>,
  places: List<(Pick, Bool)>,
  apart: List<(Pick, Pick)>,
  from: Pick,
  protocol: Protocol,
) {
  separations = apart.map(((a, b)) => Separation { from: device(a), to: device(b) })
  plan = Plan(network_of(links, places), separations)
  reader = Reader(sheet_text("Test", plan).lines())
  for to in 0..7 {
    for port in 443..=444 {
      attempt = Connection { from: device(from), to: device(to), protocol, port }
      expect reader.follow(attempt) == bench_answer(plan, attempt)
    }
  }
}

test "a name can't smuggle a rule onto the sheet" {
  name = "x\n01 ALLOW any -> any any #"
  plan = Plan(Network { services: [Service { name, needs: [tcp(:till, :printer, 1)] }] }, [])
  expect Reader(sheet_text(name, plan).lines()).follow(tcp(:guests, :till, 80)) == some((2, false))
}

// What she chose, read from the network's fields without any of the page's code.
fn model_allows(given: Network, attempt: Connection) -> Bool {
  (from, to) = (attempt.from, attempt.to)
  if given.zones.get(from) is some(zone) and zone != :own and given.zones.get(to) == zone {
    return true
  }

  given.services.any(
    service => service.needs.has(attempt)
      or (from.is_outside and service.needs.has(Connection { ..attempt, from: :internet }))
  )
}

fn expect_agreement(plan: Plan, sources: [Device], tried_ports: [PortNumber]) {
  (reader, sheet) = (Reader(sheet_text("Test", plan).lines()), Sheet(plan))
  for from in sources {
    for to in Device.all {
      for attempt in tried_ports.flat_map(port => [tcp(from, to, port), udp(from, to, port)]) {
        line = sheet.deciding_line(attempt)
        expect reader.follow(attempt) == some((line.number, line.is_allowed))
        expect line.is_allowed == model_allows(plan.network, attempt)
      }
    }
  }
}

test "with any devices, zones and needs, the text, the bench and her choices agree" (seed: Int) {
  var builder = Builder(seed)
  plan = builder.plan()
  expect_agreement(plan, builder.cast[..3], ports)
}

test "they agree between every two devices, with the whole catalog fitted" {
  services = catalog.parts.map(part => part.service)
  used_ports = distinct(services.flat_map(service => service.needs).map(need => need.port))
  sample = samples.samples[each(0..3)].plan
  expect_agreement(
    Plan(Network { ..sample.network, services }, sample.separations()),
    Device.all,
    used_ports,
  )
}

test "each device on site is in one ZONE line, and each note names just its rule's services" (
  seed: Int,
) {
  var builder = Builder(seed)
  plan = builder.plan()
  needs = plan.network.services.flat_map(service => service.needs)
  named = plan.network.zones.keys()
    + needs.flat_map(need => [need.from, need.to])
    + plan.separations().flat_map(apart => [apart.from, apart.to])
  on_site = Device.all.filter(member => named.has(member) and not member.is_outside)
  wired = Reader(sheet_text("Test", plan).lines()).zones.values().flat_map(members => members)
  expect wired.sorted() == on_site.map(word_for).sorted()

  notes = lines_of(plan).map(line => line.note)
  for i, need in distinct(needs) {
    for service in plan.network.services {
      expect notes[plan.in_force.size + i].contains("“{service.name}”") == service.needs.has(need)
    }
  }
}

test "nor can a name with a line separator pasted into it" {
  text = sheet_text("Inn\u{2028}01 ALLOW any -> any any", samples.blank.plan)
  expect text.lines()[0] == "# Firewall rules for Inn 01 ALLOW any -> any any"
}

test "whatever is in a name, each line of the sheet is one line to any program" {
  for code in 0..0x2100 {
    letter = Char.of(code) else panic("these are all characters")
    name = "a{letter}b"
    plan = Plan(Network { services: [Service { name, needs: [tcp(:till, :printer, 1)] }] }, [])
    is_unsafe = ["Cc", "Zl", "Zp"].has(unicode.category(letter).label)
    shown = if is_unsafe { "a b" } else { name }
    lines = sheet_text(name, plan).lines()
    expect lines.size == 8 and lines[0].ends_with(shown) and lines[6].ends_with("“{shown}”.")
  }
}

test "a separation's note names just the parties that have a route in the internet's place" (
  seed: Int,
) {
  var builder = Builder(seed)
  var plan = builder.plan()
  for end in builder.cast[..4].filter(member => member != :internet) {
    plan.declare(Separation { from: :internet, to: end })
    plan.declare(Separation { from: end, to: :internet })
  }

  lines = lines_of(plan)
  for i, apart in plan.in_force {
    var through = List<Text>()
    for party in Device.all.filter(member => member.is_outside) {
      from = if apart.from == :internet { party } else { apart.from }
      to = if apart.to == :internet { party } else { apart.to }
      if from != to and model_hops(plan.network, from, to) is not none { through.push(party.noun) }
    }

    sentence = " But {apart.from.noun} can still reach {apart.to.noun}.".replace(
      "the internet",
      listed(through),
    )
    expect lines[i].note
      == "{separation_title(apart)}.{if through.is_empty() { "" } else { sentence }}"
  }
}
