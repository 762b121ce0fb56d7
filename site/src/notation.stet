// Puts the rule sheet into plain notation, for the screen and for a text file. What a line means is
// in notation/meaning.stet, and the steps that prove it are in notation/lemmas.stet.
import fields
import ./rules/addresses { Address, is_private }
import ./rules/devices { Device, Zone }
import ./rules/ends { End, Logged, whose }
import ./rules/network { Connection, Network, PortNumber, Protocol }
import ./rules/numbers { Lan, Number, Slot, lan_of, lans_of, number_in }
import ./rules/plan { Plan }
import ./rules/promises { an_address_is_where_its_owner_is }
import ./rules/separations { Separation }
import ./rules/sheet { Rule, write_sheet }
import ./rules/soundness { is_given, is_in_subnet }
import ./rules/survey { devices_in, missing_numbers, services_needing }
import ./wording {
  caveat, lan_noun, listed, nouns, port_of, private_subnets, separation_title, written,
}

part notation/meaning, notation/lemmas

pub data Line {
  number: Int,
  is_allowed: Bool,
  verdict: Text,
  from: Text,
  to: Text,
  traffic: Text,
  note: Text,
}

pub Line is fields.Fields

pub fn lines_of(plan: Plan) -> List<Line> {
  claim result.size == write_sheet(plan).size
  claim every i, line in result {
    line.number == i + 1 and line.states(write_sheet(plan)[i], plan.network)
  }

  var lines = List<Line>()
  for i, rule in write_sheet(plan) { lines.push(line_for(rule, i + 1, plan)) }
  lines
}

fn line_for(rule: Rule, number: Int, plan: Plan) -> Line {
  proved require rule.fits(plan.network)
  claim result.number == number and result.states(rule, plan.network)

  (from, to, traffic) = columns_of(rule)
  verdict = if rule.allows() { "ALLOW" } else { "BLOCK" }
  note = note_on(rule, plan)
  line = Line { number, is_allowed: rule.allows(), verdict, from, to, traffic, note }
  prove every attempt: Connection {
    line.speaks_of(plan.network, attempt) == rule.matches(attempt)
  } by {
    each_word_has_one_meaning(plan.network, attempt.from)
    each_word_has_one_meaning(plan.network, attempt.to)
  }

  line
}

fn columns_of(rule: Rule) -> (Text, Text, Text) {
  match rule {
    :keep_apart(apart) => (token(apart.from.label), token(apart.to.label), "any")
    :allow(need) => (source_of(need), token(need.to.label), port_of(need))
    :allow_within(zone, _) => (lan_word(:shared(zone)), lan_word(:shared(zone)), "any")
    :allow_alone(device) => (lan_word(:own(device)), lan_word(:own(device)), "any")
    :block_the_rest => ("any", "any", "any")
  }
}

fn source_of(need: Connection) -> Text {
  if need.from == :internet { "any-outside" } else { token(need.from.label) }
}

fn token(label: Str) -> Text { label.lower_ascii().replace(" ", "-") }

fn lan_word(lan: Lan) -> Text {
  match lan {
    :shared(zone) => token(zone.label)
    :own(device) => "{token(device.label)}-alone"
  }
}

fn note_on(rule: Rule, plan: Plan) -> Text {
  match rule {
    :keep_apart(apart) => {
      title = "{separation_title(apart)}."
      if caveat(plan, apart) is some(sentence) { "{title} {sentence}" } else { title }
    }
    :allow(need) => {
      names = services_needing(plan, need).map(service => "“{service.name}”")
      "For {listed(names)}."
    }
    :allow_within(_, _) | :allow_alone(_) => "Inside one zone, so it never meets the firewall."
    :block_the_rest => "Everything that wasn't chosen."
  }
}

// Says what the words in the rules stand for.
pub fn key_lines(plan: Plan) -> List<Text> {
  zone_lines(plan) + net_lines(plan) + address_lines(plan) + outside_lines(plan)
}

fn outside_lines(plan: Plan) -> List<Text> {
  if plan.numbers.is_empty() and not devices_in(plan).has(:internet) { return [] }
  extent = if plan.numbers.is_empty() {
    "off the site"
  } else {
    "except {private_subnets().join(", ")}"
  }

  parties = Device.all.filter(device => device.is_named_party())
  [
    "OUTSIDE any-outside = every address {extent}",
    "OUTSIDE internet = any-outside except {parties.map(party => token(party.label)).join(", ")}",
  ]
}

// The wiring that the rules depend on, with a line for each zone.
fn zone_lines(plan: Plan) -> List<Text> {
  on_site = devices_in(plan).filter(device => not device.is_outside)
  Zone.all.flat_map(
    zone => definitions(zone, on_site.filter(device => plan.network.zone_of(device) == zone))
  )
}

fn definitions(zone: Zone, members: [Device]) -> List<Text> {
  names = members.map(device => token(device.label))
  if zone == :own {
    return members.map(device => "ZONE {lan_word(:own(device))} = {token(device.label)}")
  }

  if names.is_empty() { [] } else { ["ZONE {token(zone.label)} = {names.join(", ")}"] }
}

fn net_lines(plan: Plan) -> List<Text> {
  lans_of(plan.network, devices_in(plan)).filter_map(lan => {
    vlan = number_in(plan.numbers, :vlan(lan)).map(number => "vlan {written(number)}")
    parts = [vlan, number_in(plan.numbers, :subnet(lan)).map(written)].filter_map(part => part)
    if parts.is_empty() { none } else { "NET {lan_word(lan)} = {parts.join(", ")}" }
  })
}

fn address_lines(plan: Plan) -> List<Text> {
  Device.all.filter_map(device => {
    "ADDRESS {token(device.label)} = {written(try number_in(plan.numbers, :addresses(device)))}"
  })
}

// A site with no numbers has a sheet of names alone, so it lacks nothing.
pub fn missing_warning(plan: Plan) -> Text? {
  if plan.numbers.is_empty() { return none }
  var vlans = List<Text>(), subnets = List<Text>(), devices = List<Device>()
  for slot in missing_numbers(plan) {
    match slot {
      :vlan(lan) => vlans.push(lan_noun(lan))
      :subnet(lan) => subnets.push(lan_noun(lan))
      :addresses(device) => devices.push(device)
    }
  }

  lacking = [
    ("a VLAN", listed(vlans)),
    ("a subnet", listed(subnets)),
    ("an address", nouns(devices)),
  ]
    .filter(((_, owners)) => not owners.is_empty())
    .map(((kind, owners)) => "{kind} for {owners}")
  if lacking.is_empty() { return none }
  warning = "MISSING: {lacking.join("; ")}."
  parties = devices.filter(device => device.is_outside)
  if parties.is_empty() {
    warning
  } else {
    "{warning} A firewall would take {nouns(parties)} for the internet."
  }
}

pub fn warning_about(waiting: Separation) -> Text {
  "NOT IN FORCE: {separation_title(waiting)}. These rules still leave a route open."
}

pub const how_to_read =
  "The first rule that matches decides. Replies to an allowed connection are allowed."

pub fn sheet_text(name: Str, plan: Plan) -> Text {
  var heading = ["Firewall rules for {name}", how_to_read] + plan.waiting.map(warning_about)
  if missing_warning(plan) is some(warning) { heading.push(warning) }
  paragraphs = [heading.map(line => comment(line)), key_lines(plan), lines_of(plan).map(rule_text)]
  paragraphs.filter(lines => not lines.is_empty()).map(lines => "{lines.join("\n")}\n").join("\n")
}

fn rule_text(line: Line) -> Text {
  route = "{line.from.pad_end(17)} -> {line.to.pad_end(17)}"
  "{line.number.zero_pad(2)} {line.verdict} {route} {line.traffic.pad_end(9)} {comment(line.note)}"
}

// A name can come from a file, and a line break of any kind in one mustn't be able to start a rule.
fn comment(words: Str) -> Text {
  var line = "# "
  for letter in words.chars {
    is_control = letter is '\u{0}'..='\u{1f}' | '\u{7f}'..='\u{9f}' | '\u{2028}' | '\u{2029}'
    line.push_char(if is_control { ' ' } else { letter })
  }

  line
}
