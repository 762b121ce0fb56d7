import ./addresses { read_block }
import ./catalog { service_named }
import ./changes { Change }
import ./helpers { entered, given, subnet_for }
import ./plan { Plan }
import ./samples

const wired = samples.wired_hotel.plan

fn flaw_of(number: Number) -> Flaw? {
  var plan = copy wired
  flaw = plan.enter(number)
  expect if flaw is none { plan.numbers.has(number) } else { plan == wired }
  flaw
}

fn rivals_of(number: Number) -> List<Slot> {
  if flaw_of(number) is some(:clash(rivals)) { rivals.map(rival => rival.slot()) } else { [] }
}

fn emptied(before: Plan, after: Plan) -> List<Slot> {
  before.numbers.map(number => number.slot()).filter(slot => number_in(after.numbers, slot) is none)
}

fn emptied_by(before: Plan, changes: [Change]) -> List<Slot> {
  var after = copy before
  expect after.apply(changes)
  emptied(before, after)
}

test "a zone takes a private subnet from /8 to /30" {
  for text in [
    "172.16.0.0/12", "172.31.255.252/30", "192.168.0.0/16", "10.0.12.0/22", "10.0.50.0/23",
  ] {
    expect flaw_of(subnet_for(:shared(:building), text)) is none
  }

  for text in ["10.0.50.0/31", "10.0.50.0/32", "10.0.0.0/7", "10.0.50.0", "10.0.50.0-10.0.50.255"] {
    expect flaw_of(subnet_for(:shared(:building), text)) == :not_a_subnet
  }

  for text in ["172.32.0.0/24", "172.0.0.0/11", "192.168.0.0/15", "11.0.0.0/8"] {
    expect flaw_of(subnet_for(:shared(:building), text)) == :not_private
  }
}

test "a device takes one range, inside its subnet and short of both ends" {
  for text in ["10.0.20.1", "10.0.20.254", "10.0.20.1-10.0.20.5", "10.0.20.7-10.0.20.9"] {
    expect flaw_of(given(:printer, text)) is none
  }

  for text in ["10.0.20.0", "10.0.20.255", "10.0.21.5", "10.0.20.200-10.0.21.1", "8.8.8.8"] {
    expect flaw_of(given(:printer, text)) is some(:not_inside(:shared(:office), _))
  }

  for text in ["10.0.20.64/28", "10.0.20.64/32", "10.0.20.64, 10.0.20.65"] {
    expect flaw_of(given(:printer, text)) == :not_one_range
  }
}

test "a party takes anything that has nothing private in it, whether or not it's in use" {
  expect flaw_of(given(:it_support, "9.255.255.255, 11.0.0.0/8, 11.0.0.1-11.0.0.9")) is none
  for text in ["10.9.9.9", "8.0.0.0/6", "9.0.0.0-11.0.0.0", "172.15.0.0-172.16.0.0"] {
    expect flaw_of(given(:camera_vendor, "1.1.1.1, {text}")) == :private(read_block(text))
  }
}

test "a clash names every other number that it meets, even at one address" {
  expect rivals_of(:vlan(:shared(:building), 20)) == [:vlan(:shared(:office))]
  expect rivals_of(subnet_for(:shared(:building), "10.0.10.0/24")) == [:subnet(:shared(:guest))]
  expect rivals_of(subnet_for(:shared(:building), "10.0.0.0/8")).size == 4
  expect rivals_of(given(:printer, "10.0.20.6-10.0.20.10"))
    == [:addresses(:file_server), :addresses(:office_pc)]
  expect rivals_of(given(:camera_vendor, "1.1.1.1, 203.0.113.192/28"))
    == [:addresses(:card_processor)]
}

test "the internet, an empty zone and a device that isn't on site take nothing" {
  numbers: List<Number> = [
    given(:internet, "8.8.8.8"),
    given(:till, "10.0.30.9"),
    :vlan(:shared(:staff), 99),
    :vlan(:shared(:own), 99),
    :vlan(:own(:printer), 99),
    :vlan(:own(:till), 99),
    :vlan(:own(:camera_vendor), 99),
  ]

  for number in numbers { expect flaw_of(number) == :no_place }
}

test "a changed or cleared subnet takes the whole range of each device that no longer fits" {
  office = Lan.shared(:office)
  expect emptied(wired, entered(wired, [subnet_for(office, "10.0.20.0/23")])).is_empty()
  expect emptied(wired, entered(wired, [subnet_for(office, "10.0.20.0/29")]))
    == [:addresses(:office_pc), :addresses(:front_desk)]

  // The front desk's address would be this subnet's last.
  expect emptied(wired, entered(wired, [subnet_for(office, "10.0.20.8/30")]))
    == [:addresses(:printer), :addresses(:file_server), :addresses(:front_desk)]

  var plan = copy wired
  plan.clear(:subnet(:shared(:payments)))
  expect emptied(wired, plan) == [:subnet(:shared(:payments)), :addresses(:terminals)]
  expect plan.enter(given(:terminals, "10.0.30.2")) == :no_subnet(:shared(:payments))
}

test "a move to an own zone takes the device's address, and the numbers of a zone that it leaves empty" {
  building = Lan.shared(:building)
  expect emptied_by(wired, [:move(:printer, :office)]).is_empty()
  expect emptied_by(wired, [:move(:printer, :own)]) == [:addresses(:printer)]
  expect emptied_by(wired, [:move(:locks, :own)])
    == [:vlan(building), :subnet(building), :addresses(:locks)]
  expect emptied_by(wired, [:move(:locks, :own), :move(:heating, :building)])
    == [:addresses(:locks)]
}

test "a device keeps its numbers for as long as anything keeps it on site, and a party for good" {
  (calls, apart) = (service_named("Internet phones"), Separation { from: :guests, to: :phones })
  var plan = copy wired
  expect plan.apply([:fit(calls)])
  plan = entered(plan, [
    :vlan(:own(:phones), 70),
    subnet_for(:own(:phones), "10.0.70.0/24"),
    given(:phones, "10.0.70.10"),
    given(:phone_carrier, "198.51.100.64/28"),
  ])
  theirs: List<Slot> = [:vlan(:own(:phones)), :subnet(:own(:phones)), :addresses(:phones)]
  expect emptied_by(plan, [:give_up(calls)]) == theirs
  expect emptied_by(plan, [:move(:phones, :own), :give_up(calls)]).is_empty()

  var kept = copy plan
  kept.declare(apart)
  expect kept.apply([:give_up(calls)]) and emptied(plan, kept).is_empty()
  kept.withdraw(apart)
  expect emptied(plan, kept) == theirs
}
