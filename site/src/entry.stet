// Reads what she types into a number's field, and says why it's refused.
import ./rules/addresses { Block, dotted, read_block }
import ./rules/numbers { Flaw, Number, Slot, Vlan }
import ./rules/plan { Plan }
import ./wording {
  capitalized, lan_noun, listed, number_title, owner_of, private_subnets, typo_reason,
}

pub data Refusal { reason: Text }

// A blank entry clears the slot.
pub fn with_entry(take plan: Plan, slot: Slot, typed: Str) -> Plan fails Refusal {
  if typed.is_blank() {
    plan.clear(slot)
  } else if plan.enter(read_number(slot, typed.trim())) is some(flaw) {
    fail Refusal { reason: flaw_reason(flaw) }
  }

  plan
}

fn read_number(slot: Slot, typed: Str) -> Number fails Refusal {
  match slot {
    :vlan(lan) => {
      vlan = Vlan.of(typed.parse_digits(10) else fail bad_vlan) else fail bad_vlan
      :vlan(lan, vlan)
    }
    :subnet(lan) => :subnet(lan, block_in(typed))
    :addresses(device) => :addresses(device, typed.split(',').list().map(part => block_in(part)))
  }
}

const bad_vlan = Refusal { reason: "A VLAN is a whole number from 1 to 4094." }

fn block_in(text: Str) -> Block fails Refusal {
  if text.is_blank() {
    fail Refusal { reason: "A comma needs an entry on each side." }
  }

  read_block(text) catch typo { fail Refusal { reason: typo_reason(text, typo) } }
}

fn flaw_reason(flaw: Flaw) -> Text {
  match flaw {
    :no_place => "That's no longer on the site."
    :not_a_subnet => "A zone takes a subnet from /8 to /30, such as 10.0.20.0/24."
    :not_private =>
      "A zone's subnet has to be private. The private blocks are {listed(private_subnets())}."
    :not_one_range => "A device takes one address, or one range written first-last."
    :no_subnet(lan) => "Give {lan_noun(lan)} a subnet first."
    :not_inside(lan, subnet) => "{capitalized(lan_noun(lan))} is {subnet}, so its devices go from {dotted(subnet.first + 1)} to {dotted(subnet.last - 1)}."
    :no_addresses => "Enter at least one address."
    :private(block) =>
      "{block} is or includes a private address, which an outside party can't have."
    :clash(rivals) => "That clashes with {listed(rivals.map(rival => "{owner_of(rival)} ({number_title(rival)})"))}."
  }
}
