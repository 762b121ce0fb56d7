// Follows a rule sheet as someone at the firewall would, from its text alone.
import ./rules/devices { Device }
import ./rules/ends { Logged }
import ./rules/network { Connection }

data WrittenRule { number: Int, is_allowed: Bool, from: Text, to: Text, traffic: Text }

// Everyone outside is on the internet, unless the sheet makes an exception of them.
pub type Reader {
  pub readonly zones: Map<Text, List<Text>> = Map(),
  words_for_outside: List<Text> = [],
  not_internet: List<Text> = [],
  not_outside: List<Text> = [],
  pub readonly vlans: Map<Text, Text> = Map(),
  pub readonly addresses: Map<Text, List<Text>> = Map(),
  rules: List<WrittenRule> = [],
}

pub fn Reader.new(lines: [Str]) -> Reader {
  var reader = Reader {}
  for line in lines {
    words = line.cut('#').0.words().list()
    match words {
      ["ZONE", name, "=", ..] => reader.zones[name] = without_commas(words[3..])
      ["OUTSIDE", name, "=", "every", "address", "off", "the", "site"] =>
        reader.words_for_outside.push(name)
      ["NET", name, "=", "vlan", vlan, ..] => {
        reader.vlans[name] = vlan.replace(",", "")
        reader.addresses[name] = without_commas(words[5..])
      }
      ["NET" | "ADDRESS", name, "=", ..] => reader.addresses[name] = without_commas(words[3..])
      ["OUTSIDE", name, "=", "every", "address", "except", ..] => {
        reader.words_for_outside.push(name)
        reader.not_outside = without_commas(words[6..])
      }
      ["OUTSIDE", "internet", "=", "any-outside", "except", ..] =>
        reader.not_internet = without_commas(words[5..])
      [digits, "ALLOW" | "BLOCK", from, "->", to, traffic] => {
        number = digits.to_int() else panic("a rule has no number")
        reader.rules.push(WrittenRule {
          number,
          is_allowed: words[1] == "ALLOW",
          from,
          to,
          traffic,
        })
      }
      else => expect words.is_empty()
    }
  }

  reader
}

fn without_commas(words: [Str]) -> List<Text> { words.map(word => word.replace(",", "")) }

// Returns the deciding rule's number, and whether that rule allows the connection.
pub fn Reader.follow(self, attempt: Connection) -> (Int, Bool)? {
  @first_rule(
    @words_for(attempt.from),
    @words_for(attempt.to),
    "{attempt.protocol.name}/{attempt.port}",
  )
}

pub fn Reader.follow_logged(self, logged: Logged) -> (Int, Bool)? {
  @first_rule(@words_at(logged.from), @words_at(logged.to), "{logged.protocol.name}/{logged.port}")
}

fn Reader.first_rule(self, sources: [Text], destinations: [Text], port: Str) -> (Int, Bool)? {
  traffic: List<Text> = ["any", port]
  @rules
    .first_where(
      rule => sources.has(rule.from) and destinations.has(rule.to) and traffic.has(rule.traffic)
    )
    .map(rule => (rule.number, rule.is_allowed))
}

fn Reader.words_for(self, end: Device) -> List<Text> {
  name = word_for(end)
  var words: List<Text> = ["any", name]
  if end.is_outside { words += @words_for_outside }
  if end.is_outside and not @not_internet.has(name) { words.push("internet") }
  for zone, members in @zones {
    if members.has(name) { words.push(zone) }
  }

  words
}

// This goes by the NET, ADDRESS and OUTSIDE lines, and has its own arithmetic.
fn Reader.words_at(self, address: Int) -> List<Text> {
  var words: List<Text> = ["any"]
  for name, blocks in @addresses {
    if blocks.any(block => includes(block, address)) { words.push(name) }
  }

  if not @not_outside.any(block => includes(block, address)) {
    if not words.any(name => @not_internet.has(name)) { words.push("internet") }
    words += @words_for_outside
  }

  words
}

fn includes(block: Str, address: Int) -> Bool {
  if block.cut('/') is (start, some(bits)) {
    size = Int(2).pow(32 - whole(bits))
    return address / size == value_of(start) / size
  }

  (first, last) = block.cut('-')
  value_of(first) <= address <= value_of(last else first)
}

fn value_of(dotted: Str) -> Int {
  var value = 0
  for part in dotted.split('.') { value = 256 * value + whole(part) }
  value
}

fn whole(digits: Str) -> Int { digits.to_int() else panic("the sheet has a bad number") }

pub fn word_for(device: Device) -> Text { device.label.lower_ascii().replace(" ", "-") }
