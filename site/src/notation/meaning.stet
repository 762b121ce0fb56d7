// What the sheet's lines mean, stated apart from the code that writes them. Nothing here runs.
part of notation

// What a line means to someone who has only its words, and knows which zone each device is in.
pub spec fn Line.speaks_of(self, network: Network, attempt: Connection) -> Bool {
  denotes(@from, network, attempt.from)
    and denotes(@to, network, attempt.to)
    and covers_traffic(@traffic, attempt.protocol, attempt.port)
}

pub spec fn covers_traffic(word: Str, protocol: Protocol, port: PortNumber) -> Bool {
  word == "any" or word == "{protocol.name}/{port}"
}

pub spec fn denotes(word: Str, network: Network, device: Device) -> Bool {
  word == "any"
    or word == token(device.label)
    or (word == "any-outside" and device.is_outside)
    or (not device.is_outside and word == lan_word(lan_of(network, device)))
}

// What a line means to a firewall, which has only the NET, ADDRESS and OUTSIDE lines to go by.
pub spec fn Line.catches(self, numbers: [Number], logged: Logged) -> Bool {
  includes(@from, numbers, logged.from)
    and includes(@to, numbers, logged.to)
    and covers_traffic(@traffic, logged.protocol, logged.port)
}

pub spec fn includes(word: Str, numbers: [Number], address: Address) -> Bool {
  is_partys = any party: Device { party.is_outside and is_given(numbers, party, address) }
  word == "any"
    or (any device: Device {
      word == token(device.label) and is_given(numbers, device, address)
    })
    or (any lan: Lan {
      word == lan_word(lan) and is_in_subnet(numbers, lan, address)
    })
    or (word == "any-outside" and not is_private(address))
    or (word == "internet" and not is_private(address) and not is_partys)
}

// What a word means for one end of a logged connection, once it's known whose that is.
pub spec fn denotes_end(word: Str, network: Network, end: End) -> Bool {
  match end {
    :known(device) => denotes(word, network, device)
    :stranger(lan) => word == "any" or word == lan_word(lan)
    :unknown => word == "any"
  }
}

// Whether a line says just what its rule does.
pub spec fn Line.states(self, rule: Rule, network: Network) -> Bool {
  @is_allowed == rule.allows()
    and @verdict == (if rule.allows() { "ALLOW" } else { "BLOCK" })
    and (every attempt: Connection { @speaks_of(network, attempt) == rule.matches(attempt) })
    and (@from, @to, @traffic) == columns_of(rule)
}
