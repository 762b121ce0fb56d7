// The connection that's on the bench. Its verdict is read off the same rules that the sheet shows.
import ./connection_form { ConnectionForm, bad_port }
import ./notation { Line, a_line_catches_just_what_its_rule_matches, lines_of }
import ./rules/addresses { read_address }
import ./rules/ends { Logged, whose }
import ./rules/lists { distinct }
import ./rules/network { Connection, tcp }
import ./rules/numbers { Number }
import ./rules/plan { Plan }
import ./rules/sheet { Rule, first_match, is_chosen, stays_in_own_zone, write_sheet }
import ./rules/soundness { is_given }
import ./wording { typo_reason }

// All that's on the bench. Its ends are the form's two devices, or else the two addresses. Either
// way, the protocol and the port are the form's.
pub data Trial {
  form: ConnectionForm,
  is_by_address: Bool = false,
  from_address: Text = "",
  to_address: Text = "",
}

// A trial by address is a connection as a log would give it, or else has a problem to tell her of.
pub type ByAddress = logged(Logged) | problem(Text)

pub fn Trial.by_address(self) -> ByAddress {
  if @from_address.is_blank() or @to_address.is_blank() {
    return :problem("Enter two addresses, as from a log.")
  }

  from = read_address(@from_address) catch e { return :problem(typo_reason(@from_address, e)) }
  to = read_address(@to_address) catch e { return :problem(typo_reason(@to_address, e)) }
  if from == to { return :problem("Enter two different addresses.") }
  port = @form.port_number() else return :problem(bad_port)
  :logged(Logged { from, to, protocol: @form.protocol, port })
}

pub fn Trial.deciding_line(self, sheet: Sheet) -> Line? {
  if not @is_by_address { return sheet.deciding_line(try @form.connection()) }
  if @by_address() is :logged(logged) { sheet.line_for_logged(logged) } else { none }
}

// The rules that the bench searches, and the line that's shown for each.
pub type Sheet { rules: List<Rule>, pub readonly lines: List<Line>, numbers: List<Number> }
  claim @lines.size == @rules.size and @rules.has(:block_the_rest)

pub fn Sheet.new(plan: Plan) -> Sheet {
  Sheet { rules: write_sheet(plan), lines: lines_of(plan), numbers: plan.numbers }
}

pub fn Sheet.deciding_line(self, attempt: Connection) -> Line {
  claim never panics

  @lines[first_match(@rules, attempt) else panic("the last rule matches everything")]
}

pub fn Sheet.line_for_logged(self, logged: Logged) -> Line {
  claim never panics

  (from, to) = (whose(@numbers, logged.from), whose(@numbers, logged.to))
  at = @rules.find_where(rule => rule.matches_ends(from, to, logged.protocol, logged.port))
  @lines[at else panic("the last rule matches everything")]
}

// The bench shows the line that she'd stop at if she read the sheet's words from the top, and that
// line allows the connection exactly when she chose it.
pub proof fn the_bench_agrees_with_the_sheet(plan: Plan, attempt: Connection) {
  spec sheet = Sheet(plan)
  spec shown = sheet.deciding_line(attempt)
  claim sheet.lines.get(shown.number - 1) == shown and shown.speaks_of(plan.network, attempt)
  claim every i in 0..shown.number - 1 { not sheet.lines[i].speaks_of(plan.network, attempt) }
  claim shown.is_allowed == (is_chosen(plan.network, attempt) or stays_in_own_zone(plan, attempt))
  claim shown.verdict == if shown.is_allowed { "ALLOW" } else { "BLOCK" }
}

// For two addresses, it shows the line that a firewall would stop at.
pub proof fn the_bench_agrees_with_a_firewall(plan: Plan, logged: Logged) {
  spec sheet = Sheet(plan)
  spec shown = sheet.line_for_logged(logged)
  claim sheet.lines.get(shown.number - 1) == shown and shown.catches(plan.numbers, logged)
  claim every i in 0..shown.number - 1 { not sheet.lines[i].catches(plan.numbers, logged) }
  claim shown.verdict == if shown.is_allowed { "ALLOW" } else { "BLOCK" }

  (from, to) = (whose(plan.numbers, logged.from), whose(plan.numbers, logged.to))
  prove every i in 0..sheet.rules.size {
    sheet.lines[i].catches(plan.numbers, logged)
      == sheet.rules[i].matches_ends(from, to, logged.protocol, logged.port)
  } by {
    a_line_catches_just_what_its_rule_matches(plan, sheet.lines[i], sheet.rules[i], logged)
  }
}

pub proof fn addresses_get_the_answer_that_names_get(
  plan: Plan,
  logged: Logged,
  attempt: Connection,
) {
  require is_given(plan.numbers, attempt.from, logged.from)
    and is_given(plan.numbers, attempt.to, logged.to)
  require logged.protocol == attempt.protocol and logged.port == attempt.port
  claim whose(plan.numbers, logged.from) == :known(attempt.from)
    and whose(plan.numbers, logged.to) == :known(attempt.to)
  claim Sheet(plan).line_for_logged(logged) == Sheet(plan).deciding_line(attempt)
}

// A spread of things worth trying: what's forbidden, some of what's fitted, and near misses.
pub fn sample_connections(plan: Plan) -> List<Connection> {
  var found = plan.separations().map(apart => tcp(apart.from, apart.to, 443))
  needs = plan.network.services.filter_map(service => service.needs.first())
  for need in reverse needs[max(0, needs.size - 2)..] {
    found += [need, Connection { ..need, from: need.to, to: need.from }]
  }

  if needs.first() is some(need) { found += [need, Connection { ..need, port: 23 }] }
  distinct(found)
}
