// A moved device keeps its place, which is its distance from its subnet's first address.
import ./addresses { Block }
import ./devices { Device }
import ./network { Network }
import ./numbers { Lan, Number, is_free, lan_of, number_in }
import ./soundness { collide, is_carried, is_same_place }

// The addresses that moved devices get. `kept` has those of the devices that stay where they are,
// so a place is free if its holder leaves in the same click. Nobody gets one that two arrive for.
pub fn places_kept(
  numbers: [Number],
  kept: [Number],
  before: Network,
  after: Network,
) -> List<Number> {
  proved require numbers.all_distinct(it => it.slot())
  claim result.all_distinct(it => it.slot())
  claim every number: Number {
    result.has(number)
      == (is_same_place(number, numbers, before, after)
        and (every other: Number {
          if other.slot() != number.slot() and collide(number, other) {
            not kept.has(other) and not is_same_place(other, numbers, before, after)
          }
        }))
  }

  wanted = places_wanted(numbers, before, after)
  wanted.filter(number => is_free(number, kept) and is_free(number, wanted))
}

fn places_wanted(numbers: [Number], before: Network, after: Network) -> List<Number> {
  proved require numbers.all_distinct(it => it.slot())
  claim result.all_distinct(it => it.slot())
  claim every got: Number {
    result.has(got) == is_same_place(got, numbers, before, after)
  }

  var wanted = List<Number>()
  for at, number in numbers {
    invariant wanted.all_distinct(it => it.slot())
    invariant every got: Number {
      wanted.has(got) == (any had in numbers[..at] { is_carried(had, got, numbers, before, after) })
    }

    if same_place(number, numbers, before, after) is some(got) { wanted.push(got) }
  }

  wanted
}

// It's none unless this is a moved device's address, and its place fits its new zone's subnet.
fn same_place(number: Number, numbers: [Number], before: Network, after: Network) -> Number? {
  proved require numbers.all_distinct(it => it.slot())
  claim every got: Number {
    (result == some(got)) == is_carried(number, got, numbers, before, after)
  }

  :addresses(device, [range]) = number else return none
  (left, joined) = (lan_of(before, device), lan_of(after, device))
  if left == joined { return none }
  placed = try range.carried(try subnet_of(numbers, left), try subnet_of(numbers, joined))
  Number.addresses(device, [placed])
}

fn subnet_of(numbers: [Number], lan: Lan) -> Block? {
  proved require numbers.all_distinct(it => it.slot())
  claim every subnet: Block {
    (result == some(subnet)) == numbers.has(:subnet(lan, subnet))
  }

  some(:subnet(_, subnet)) = number_in(numbers, :subnet(lan)) else return none
  subnet
}

// A device's addresses, before and after a move.
pub data Renumbering { device: Device, from: List<Block>, to: List<Block> }

pub fn renumbered_between(before: [Number], after: [Number]) -> List<Renumbering> {
  claim if after.all_distinct(it => it.slot()) {
    every change: Renumbering {
      result.has(change)
        == (before.has(:addresses(change.device, change.from))
          and after.has(:addresses(change.device, change.to))
          and change.from != change.to)
    }
  }

  before.filter_map(number => renumbering_of(number, after))
}

fn renumbering_of(number: Number, after: [Number]) -> Renumbering? {
  :addresses(device, from) = number else return none
  some(:addresses(_, to)) = number_in(after, number.slot()) else return none
  if to == from { none } else { Renumbering { device, from, to } }
}
