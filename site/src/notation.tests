import ./rules/helpers { Pick, device, network_of }
import ./rules/network { Network, Protocol, Service, tcp }
import ./rules/samples
import ./rules/sheet { first_match, permits }

test "the café's sheet, in full" {
  expect sheet_text("Corner Café", samples.cafe.plan).trim() == """
    # Firewall rules for Corner Café
    # The first rule that matches decides. Replies to an allowed connection are allowed.

    ZONE guest-zone = guests
    ZONE staff-zone = printer, staff-tablets
    ZONE payments-zone = till, payment-terminals
    ZONE office-pc-alone = office-pc

    01 BLOCK guests            -> payment-terminals any       # Guests must never reach the payment terminals.
    02 BLOCK guests            -> office-pc         any       # Guests must never reach the office PC.
    03 BLOCK it-support        -> payment-terminals any       # IT support must never reach the payment terminals.
    04 ALLOW guests            -> internet          tcp/443   # For “Guest Wi-Fi”.
    05 ALLOW guests            -> internet          tcp/80    # For “Guest Wi-Fi”.
    06 ALLOW guests            -> internet          udp/53    # For “Guest Wi-Fi”.
    07 ALLOW office-pc         -> internet          tcp/443   # For “Office internet”.
    08 ALLOW office-pc         -> internet          udp/53    # For “Office internet”.
    09 ALLOW till              -> payment-terminals tcp/8443  # For “Charge from the till”.
    10 ALLOW payment-terminals -> card-processor    tcp/443   # For “Charge from the till”.
    11 ALLOW staff-tablets     -> till              tcp/8080  # For “Orders from tablets”.
    12 ALLOW till              -> printer           tcp/9100  # For “Kitchen tickets”.
    13 ALLOW guest-zone        -> guest-zone        any       # Inside one zone, so it never meets the firewall.
    14 ALLOW staff-zone        -> staff-zone        any       # Inside one zone, so it never meets the firewall.
    15 ALLOW payments-zone     -> payments-zone     any       # Inside one zone, so it never meets the firewall.
    16 BLOCK any               -> any               any       # Everything that wasn't chosen.
    """
}

test "the sheet warns of each separation that's still waiting" {
  text = sheet_text("Hostel", samples.hostel.plan)
  expect text.lines().count(line => line.starts_with("# NOT IN FORCE")) == 2
}

// Follows the printed text as someone at the firewall would. It returns the deciding rule's number,
// and whether that rule allows the connection.
fn follow(text: Str, attempt: Connection) -> (Int, Bool)? {
  for line in text.lines() {
    words = line.cut('#').0.words().list()
    [number, verdict, from, "->", to, traffic] = words else continue
    is_between = refers_to(text, from, attempt.from) and refers_to(text, to, attempt.to)
    if is_between and (traffic == "any" or traffic == "{attempt.protocol.name}/{attempt.port}") {
      return (try number.to_int(), verdict == "ALLOW")
    }
  }

  none
}

fn refers_to(text: Str, word: Str, end: Device) -> Bool {
  name = end.label.lower_ascii().replace(" ", "-")
  zone = text.lines().first_where(line => line.starts_with("ZONE {word} =")) else ""
  word == "any"
    or word == name
    or (word == "any-outside" and end.is_outside)
    or "{zone},".contains(" {name},")
}

fn bench_answer(plan: Plan, attempt: Connection) -> (Int, Bool)? {
  rules = write_sheet(plan)
  (1 + try first_match(rules, attempt), permits(rules, attempt))
}

test "the printed text and the bench agree" (
  links: List<(Pick, Pick)>,
  places: List<(Pick, Bool)>,
  apart: List<(Pick, Pick)>,
  from: Pick,
  protocol: Protocol,
) {
  separations = apart.map(((a, b)) => Separation { from: device(a), to: device(b) })
  plan = Plan(network_of(links, places), separations)
  text = sheet_text("Test", plan)
  for to in 0..7 {
    for port in 443..=444 {
      attempt = Connection { from: device(from), to: device(to), protocol, port }
      expect follow(text, attempt) == bench_answer(plan, attempt)
    }
  }
}

test "a name can't smuggle a rule onto the sheet" {
  name = "x\n01 ALLOW any -> any any #"
  plan = Plan(Network { services: [Service { name, needs: [tcp(:till, :printer, 1)] }] }, [])
  expect follow(sheet_text(name, plan), tcp(:guests, :till, 80)) == some((2, false))
}
