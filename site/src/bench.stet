// The connection that's on the bench. Its verdict is read off the same rules that the sheet shows.
import ./entry { Refusal, typo_reason }
import ./notation { Line, a_line_catches_just_what_its_rule_matches, lines_of }
import ./rules/addresses { Address, read_address }
import ./rules/devices { Device }
import ./rules/ends { Logged, whose }
import ./rules/lists { distinct }
import ./rules/network { Connection, PortNumber, Protocol, Service, tcp }
import ./rules/numbers { Number }
import ./rules/plan { Plan }
import ./rules/sheet { Rule, first_match, is_chosen, stays_in_own_zone, write_sheet }
import ./rules/soundness { is_given }

// The port is kept as it was typed, so that a half-typed one has no verdict and not a stale one.
pub data ConnectionForm { from: Device, to: Device, protocol: Protocol = :tcp, port: Text }

pub fn ConnectionForm.connection(self) -> Connection? {
  spec typed = parsed_int(@port.trim()) else 0
  claim (result is none) == (@from == @to or typed < 1 or typed > 65535)
  claim if result is some(made) {
    made.from == @from and made.to == @to and made.protocol == @protocol and made.port == typed
  }

  if @from == @to { return none }
  Connection { from: @from, to: @to, protocol: @protocol, port: try @port_number() }
}

fn ConnectionForm.port_number(self) -> PortNumber? { PortNumber.of(try @port.trim().to_int()) }

pub fn ConnectionForm.exception(self, name: Str) -> Service? {
  claim (result is none) == (@connection() is none)
  claim if result is some(service) {
    service.name == name.trim() and service.needs is [need] and need == @connection()
  }

  Service { name: name.trim(), needs: [try @connection()] }
}

// What to say when there's no connection.
pub fn ConnectionForm.problem(self) -> Text {
  if @from == @to { "Choose two different devices." } else { bad_port }
}

const bad_port = "Enter a port from 1 to 65535."

// All that's on the bench. The two ways to give its ends share the protocol and the port.
pub data Trial { form: ConnectionForm, is_by_address: Bool = false, from: Text = "", to: Text = "" }

pub fn Trial.logged(self) -> Logged fails Refusal {
  if @from.is_blank() or @to.is_blank() {
    fail Refusal { reason: "Enter two addresses, as from a log." }
  }

  (from, to) = (address_in(@from), address_in(@to))
  if from == to { fail Refusal { reason: "Enter two different addresses." } }
  port = @form.port_number() else fail Refusal { reason: bad_port }
  Logged { from, to, protocol: @form.protocol, port }
}

pub fn Trial.problem(self) -> Text? {
  _ = @logged() catch refusal { return refusal.reason }
  none
}

fn address_in(text: Str) -> Address fails Refusal {
  read_address(text) catch typo { fail Refusal { reason: typo_reason(text, typo) } }
}

pub fn Trial.deciding_line(self, sheet: Sheet) -> Line? {
  if not @is_by_address { return sheet.deciding_line(try @form.connection()) }
  sheet.line_for_logged(@logged() catch _ { return none })
}

pub fn form_for(attempt: Connection) -> ConnectionForm {
  claim attempt.from == attempt.to or result.connection() == attempt

  ConnectionForm {
    from: attempt.from,
    to: attempt.to,
    protocol: attempt.protocol,
    port: "{attempt.port}",
  }
}

// The rules that the bench searches, and the line that's shown for each.
pub type Sheet { rules: List<Rule>, pub readonly lines: List<Line>, numbers: List<Number> }
  claim @lines.size == @rules.size and @rules.has(:block_the_rest)

pub fn Sheet.new(plan: Plan) -> Sheet {
  Sheet { rules: write_sheet(plan), lines: lines_of(plan), numbers: plan.numbers }
}

pub fn Sheet.deciding_line(self, attempt: Connection) -> Line {
  claim never panics

  @lines[first_match(@rules, attempt) else panic("the last rule matches everything")]
}

pub fn Sheet.line_for_logged(self, logged: Logged) -> Line {
  claim never panics

  (from, to) = (whose(@numbers, logged.from), whose(@numbers, logged.to))
  at = @rules.find_where(rule => rule.matches_ends(from, to, logged.protocol, logged.port))
  @lines[at else panic("the last rule matches everything")]
}

// The bench shows the line that she'd stop at if she read the sheet's words from the top, and that
// line allows the connection exactly when she chose it.
pub proof fn the_bench_agrees_with_the_sheet(plan: Plan, attempt: Connection) {
  spec sheet = Sheet(plan)
  spec shown = sheet.deciding_line(attempt)
  claim sheet.lines.get(shown.number - 1) == shown and shown.speaks_of(plan.network, attempt)
  claim every i in 0..shown.number - 1 { not sheet.lines[i].speaks_of(plan.network, attempt) }
  claim shown.is_allowed == (is_chosen(plan.network, attempt) or stays_in_own_zone(plan, attempt))
  claim shown.verdict == if shown.is_allowed { "ALLOW" } else { "BLOCK" }
}

// For two addresses, it shows the line that a firewall would stop at.
pub proof fn the_bench_agrees_with_a_firewall(plan: Plan, logged: Logged) {
  spec sheet = Sheet(plan)
  spec shown = sheet.line_for_logged(logged)
  claim sheet.lines.get(shown.number - 1) == shown and shown.catches(plan.numbers, logged)
  claim every i in 0..shown.number - 1 { not sheet.lines[i].catches(plan.numbers, logged) }
  claim shown.verdict == if shown.is_allowed { "ALLOW" } else { "BLOCK" }

  (from, to) = (whose(plan.numbers, logged.from), whose(plan.numbers, logged.to))
  prove every i in 0..sheet.rules.size {
    sheet.lines[i].catches(plan.numbers, logged)
      == sheet.rules[i].matches_ends(from, to, logged.protocol, logged.port)
  } by {
    a_line_catches_just_what_its_rule_matches(plan, sheet.lines[i], sheet.rules[i], logged)
  }
}

pub proof fn addresses_get_the_answer_that_names_get(
  plan: Plan,
  logged: Logged,
  attempt: Connection,
) {
  require is_given(plan.numbers, attempt.from, logged.from)
    and is_given(plan.numbers, attempt.to, logged.to)
  require logged.protocol == attempt.protocol and logged.port == attempt.port
  claim whose(plan.numbers, logged.from) == :known(attempt.from)
    and whose(plan.numbers, logged.to) == :known(attempt.to)
  claim Sheet(plan).line_for_logged(logged) == Sheet(plan).deciding_line(attempt)
}

// A spread of things worth trying: what's forbidden, some of what's fitted, and near misses.
pub fn sample_connections(plan: Plan) -> List<Connection> {
  var found = plan.separations().map(apart => tcp(apart.from, apart.to, 443))
  needs = plan.network.services.filter_map(service => service.needs.first())
  for need in reverse needs[max(0, needs.size - 2)..] {
    found += [need, Connection { ..need, from: need.to, to: need.from }]
  }

  if needs.first() is some(need) { found += [need, Connection { ..need, port: 23 }] }
  distinct(found)
}
