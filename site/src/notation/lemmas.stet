// The steps that prove that each line means what its rule does. Nothing here runs.
part of notation

proof fn words_differ(device: Device, lan: Lan) {
  claim token(device.label) != lan_word(lan)
  claim lan_word(lan) != "any" and lan_word(lan) != "any-outside"
  claim token(device.label) != "any" and token(device.label) != "any-outside"
}

proof fn zone_words_differ(lan: Lan, other: Lan) {
  claim lan == other or lan_word(lan) != lan_word(other)
}

proof fn each_word_has_one_meaning(network: Network, device: Device) {
  spec home = lan_of(network, device)
  claim every named: Device {
    denotes(token(named.label), network, device) == (device == named)
  }

  claim every lan: Lan {
    denotes(lan_word(lan), network, device) == (not device.is_outside and home == lan)
  }

  claim denotes("any-outside", network, device) == device.is_outside

  words_differ(device, home)
  prove every named: Device {
    denotes(token(named.label), network, device) == (device == named)
  } by {
    words_differ(named, home)
  }

  prove every lan: Lan {
    denotes(lan_word(lan), network, device) == (not device.is_outside and home == lan)
  } by {
    words_differ(device, lan)
    zone_words_differ(lan, home)
  }
}

proof fn each_word_fits_just_its_ends(network: Network, end: End) {
  claim every named: Device {
    denotes_end(token(named.label), network, end) == (end == :known(named))
  }

  claim every lan: Lan {
    denotes_end(lan_word(lan), network, end)
      == (end == :stranger(lan)
        or (end is :known(device) and not device.is_outside and lan_of(network, device) == lan))
  }

  claim denotes_end("any-outside", network, end) == (end is :known(device) and device.is_outside)

  if end is :known(device) {
    each_word_has_one_meaning(network, device)
  } else {
    home = if end is :stranger(lan) { lan } else { Lan.shared(:own) }
    words_differ(:internet, home)
    prove every named: Device { not denotes_end(token(named.label), network, end) } by {
      words_differ(named, home)
    }

    prove every lan: Lan {
      denotes_end(lan_word(lan), network, end) == (end == :stranger(lan))
    } by {
      zone_words_differ(lan, home)
    }
  }
}

// The lines above the rules give an address just the words that its owner has.
proof fn an_address_has_its_owners_words(plan: Plan, address: Address, word: Str) {
  claim includes(word, plan.numbers, address)
    == denotes_end(word, plan.network, whose(plan.numbers, address))

  end = whose(plan.numbers, address)
  if end is :known(owner) and is_given(plan.numbers, owner, address) {
    an_address_is_where_its_owner_is(plan, address, owner)
  }

  prove every lan: Lan {
    if is_in_subnet(plan.numbers, lan, address) { is_private(address) }
  }

  prove every lan: Lan {
    every other: Lan {
      if is_in_subnet(plan.numbers, lan, address) and is_in_subnet(plan.numbers, other, address) {
        lan == other
      }
    }
  }
}

pub proof fn a_line_catches_just_what_its_rule_matches(
  plan: Plan,
  line: Line,
  rule: Rule,
  logged: Logged,
) {
  require rule.fits(plan.network) and line.states(rule, plan.network)

  spec from = whose(plan.numbers, logged.from)
  spec to = whose(plan.numbers, logged.to)
  claim line.catches(plan.numbers, logged)
    == rule.matches_ends(from, to, logged.protocol, logged.port)

  an_address_has_its_owners_words(plan, logged.from, line.from)
  an_address_has_its_owners_words(plan, logged.to, line.to)
  if (from, to) is (:known(source), :known(target)) {
    attempt = Connection { from: source, to: target, protocol: logged.protocol, port: logged.port }
    prove line.speaks_of(plan.network, attempt) == rule.matches(attempt)
  } else {
    only_wide_rules_name_strangers(plan.network, rule, from, to, logged)
  }
}

proof fn only_wide_rules_name_strangers(
  network: Network,
  rule: Rule,
  from: End,
  to: End,
  logged: Logged,
) {
  require rule.fits(network) and (from is not :known(_) or to is not :known(_))

  spec words = columns_of(rule)
  claim rule.matches_ends(from, to, logged.protocol, logged.port)
    == (denotes_end(words.0, network, from) and denotes_end(words.1, network, to))
  claim if rule.matches_ends(from, to, logged.protocol, logged.port) { words.2 == "any" }

  each_word_fits_just_its_ends(network, from)
  each_word_fits_just_its_ends(network, to)
}
