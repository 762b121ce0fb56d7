// The sentences that more than one part of the page uses.
import ./rules/addresses { Block, Typo, private_blocks }
import ./rules/changes { Change }
import ./rules/devices { Device }
import ./rules/network { Connection }
import ./rules/numbers { Lan, Number }
import ./rules/plan { Plan }
import ./rules/separations { Breach, Separation }
import ./rules/survey { parties_getting_through }

pub fn capitalized(sentence: Str) -> Text { sentence[..1].upper_ascii() + sentence[1..] }

pub fn separation_title(separation: Separation) -> Text {
  "{capitalized(separation.from.noun)} must never reach {separation.to.noun}"
}

// Whom "the internet" leaves out. This has to go wherever a separation is shown as in force.
pub fn caveat(plan: Plan, apart: Separation) -> Text? {
  parties = parties_getting_through(plan, apart)
  if parties.is_empty() { return none }
  if apart.from == :internet {
    "But {nouns(parties)} can still reach {apart.to.noun}."
  } else {
    "But {apart.from.noun} can still reach {nouns(parties)}."
  }
}

// Joins words as a sentence would: "a, b and c".
pub fn listed(words: [Text]) -> Text {
  if words.size < 2 { return words.join("") }
  "{words[..words.size - 1].join(", ")} and {words[words.size - 1]}"
}

expect listed([]) == "" and listed(["a"]) == "a" and listed(["a", "b", "c"]) == "a, b and c"

pub fn nouns(devices: [Device]) -> Text { listed(devices.map(device => "{device.noun}")) }

pub fn lan_noun(lan: Lan) -> Text {
  match lan {
    :shared(zone) => "the {zone.label}"
    :own(device) => "{device.noun}{if device.is_plural { "'" } else { "'s" }} own zone"
  }
}

// A number as she would type it.
pub fn written(number: Number) -> Text {
  match number {
    :vlan(_, vlan) => "{vlan}"
    :subnet(_, subnet) => "{subnet}"
    :addresses(_, blocks) => written_blocks(blocks)
  }
}

pub fn written_blocks(blocks: [Block]) -> Text { blocks.map(block => "{block}").join(", ") }

pub fn typo_reason(text: Str, typo: Typo) -> Text {
  fault: Text = match typo {
    :not_an_address => "isn't valid. An address is four numbers from 0 to 255, with dots between."
    :leading_zeros => "has a leading zero, which some firewalls read as another number."
    :backward => "ends before it starts."
    :bad_prefix => "needs a length after its slash, such as /24."
    :not_first(subnet) => "isn't written from the subnet's first address, as {subnet} is."
    :reserved => "is or includes a reserved address. Those begin 0, 127, 169.254, or 224 and up."
  }

  "“{text.trim()}” {fault}"
}

pub fn private_subnets() -> List<Text> { private_blocks.map(block => "{block}") }

pub fn port_of(connection: Connection) -> Text { "{connection.protocol.name}/{connection.port}" }

// What a change does, as an order: "give the printer its own zone".
pub fn change_order(change: Change) -> Text {
  match change {
    :fit(service) => "fit “{service.name}”"
    :give_up(service) => "give up “{service.name}”"
    :move(device, :own) =>
      "give {device.noun} {if device.is_plural { "their" } else { "its" }} own zone"
    :move(device, zone) => "move {device.noun} to the {zone.label}"
    :unplug(device) => "unplug {device.noun}"
  }
}

// What can be said for an available option. A waiting separation doesn't rule anything out.
pub fn assurance(plan: Plan) -> Text {
  if plan.waiting.is_empty() { return "It opens no forbidden route." }
  "It breaks no separation in force, but isn't checked against any that wait."
}

pub fn why_unavailable(breach: Breach) -> Text {
  "Unavailable: {breach.separation.from.noun} could reach {breach.separation.to.noun}."
}

pub fn owner_of(number: Number) -> Text {
  match number {
    :vlan(lan, _) | :subnet(lan, _) => lan_noun(lan)
    :addresses(device, _) => device.noun
  }
}

pub fn number_title(number: Number) -> Text {
  if number is :vlan(_, vlan) { "VLAN {vlan}" } else { written(number) }
}
