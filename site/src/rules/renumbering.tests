import random
import ./addresses { dotted }
import ./changes { Change }
import ./devices { Zone }
import ./helpers { Builder, entered, given, subnet_for }
import ./numbers { are_flawless, lost_between }
import ./plan { Plan }
import ./samples

// The wired hotel with no separations, so that any move is available, and with these numbers too.
fn hotel_with(numbers: [Number]) -> Plan {
  wired = samples.wired_hotel.plan
  entered(Plan(wired.network, []), wired.numbers + numbers)
}

fn addresses_of(plan: Plan, device: Device) -> List<Block> {
  if number_in(plan.numbers, :addresses(device)) is some(:addresses(_, blocks)) {
    blocks
  } else {
    []
  }
}

fn address_after(take plan: Plan, changes: [Change], device: Device) -> Text {
  expect plan.apply(changes)
  addresses_of(plan, device).map(block => "{block}").join(", ")
}

fn printer_moved(address: Str, zone: Zone) -> Text {
  address_after(hotel_with([given(:printer, address)]), [:move(:printer, zone)], :printer)
}

test "a place is a distance from the subnet's first address, and not a last byte" {
  wide = hotel_with([
    subnet_for(:shared(:building), "10.0.48.0/22"),
    given(:guests, "10.0.8.250-10.0.9.3"),
  ])
  expect address_after(wide, [:move(:locks, :guest)], :locks) == "10.0.10.10-10.0.10.69"
  expect address_after(wide, [:move(:guests, :building)], :guests) == "10.0.48.250-10.0.49.3"
}

test "a place that would reach the new subnet's last address is lost, and a range is lost whole" {
  expect printer_moved("10.0.20.1", :payments) == "10.0.30.1"
  expect printer_moved("10.0.20.12-10.0.20.14", :payments) == "10.0.30.12-10.0.30.14"
  for address in ["10.0.20.15", "10.0.20.16", "10.0.20.12-10.0.20.15"] {
    expect printer_moved(address, :payments) == ""
  }
}

test "a place is lost if another device has any of it, and that device keeps its own" {
  expect printer_moved("10.0.20.12-10.0.20.19", :security) == "10.0.40.12-10.0.40.19"
  for address in ["10.0.20.2", "10.0.20.39", "10.0.20.12-10.0.20.20", "10.0.20.19-10.0.20.40"] {
    expect printer_moved(address, :security) == ""
  }

  expect address_after(hotel_with([]), [:move(:printer, :payments)], :terminals)
    == "10.0.30.2-10.0.30.5"
}

test "a place is free if its holder leaves in the same click, and not if two arrive for it" {
  plan = hotel_with([])
  swap: List<Change> = [:move(:printer, :payments), :move(:terminals, :office)]
  expect address_after(plan, swap, :printer) == "10.0.30.5"
  expect address_after(plan, swap, :terminals) == "10.0.20.2-10.0.20.5"

  both: List<Change> = [:move(:printer, :building), :move(:terminals, :building)]
  expect address_after(plan, both, each(Device.printer, Device.terminals)) == ""
}

test "a device brings its place from its own zone, even from the far end of the largest subnet" {
  wired = Network {}.with_device(:till, :own).with_device(:printer, :office)
  var plan = entered(Plan(wired, []), [
    subnet_for(:own(:till), "10.0.0.0/8"),
    subnet_for(:shared(:office), "192.168.0.0/16"),
    given(:till, "10.0.255.254"),
  ])

  expect address_after(plan, [:move(:till, :office)], :till) == "192.168.255.254"
  expect plan.enter(given(:till, "10.255.255.254")) is none
  expect address_after(plan, [:move(:till, :office)], :till) == ""
}

// What she did by hand before: she made the move with no address, and then typed the same place.
fn retyped(before: Plan, device: Device, zone: Zone) -> Plan {
  var after = copy before
  after.clear(:addresses(device))
  expect after.apply([:move(device, zone)])
  [range] = addresses_of(before, device) else return after
  some(:subnet(_, left)) = number_in(before.numbers, :subnet(lan_of(before.network, device)))
    else panic("an address has a subnet")
  if number_in(after.numbers, :subnet(lan_of(after.network, device))) is some(:subnet(_, joined)) {
    first = joined.first + (range.first - left.first)
    _ = after.enter(given(device, "{dotted(first)}-{dotted(first + (range.last - range.first))}"))
  }

  after
}

test "a move gives what retyping the place would, and lists each number that goes once" (
  seed: Int,
) {
  var builder = Builder(seed)
  before = builder.numbered_plan()
  var dice = random.new(seed)
  for device in builder.cast.filter(member => not member.is_outside) {
    zone = Zone.all[dice.below(Zone.all.size)]
    var after = copy before
    if not after.apply([:move(device, zone)]) { continue }
    expect Set.of(after.numbers) == Set.of(retyped(before, device, zone).numbers)
    expect are_flawless(after.numbers, after.network, after.separations())

    changed = renumbered_between(before.numbers, after.numbers)
    expect changed.map(it => Number.addresses(it.device, it.to))
      == after.numbers.filter(number => not before.numbers.has(number))
    named = changed.map(it => Number.addresses(it.device, it.from))
      + lost_between(before.numbers, after.numbers)
    gone = before.numbers.filter(number => not after.numbers.has(number))
    expect named.size == gone.size and Set.of(named) == Set.of(gone)
  }
}
