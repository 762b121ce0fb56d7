import ./helpers { Pick, device, link, network_of }
import ./network { tcp, udp }

test "the sheet has separations, then services, then zones, and then blocks the rest" {
  office = Network { services: [link(:guests, :internet)] }
    .with_device(:printer, :office)
    .with_device(:till, :office)
  apart = Separation { from: :guests, to: :till }
  still_waiting = Separation { from: :guests, to: :internet }
  sheet = write_sheet(Plan(office, [still_waiting, apart]))
  expect sheet == [
    :keep_apart(apart),
    :allow(tcp(:guests, :internet, 443)),
    :allow_within(:office, [:printer, :till]),
    :block_the_rest,
  ]
  expect first_match(sheet, tcp(:guests, :till, 443)) == 0
  expect first_match(sheet, tcp(:guests, :internet, 443)) == 1
  expect first_match(sheet, udp(:till, :printer, 9)) == 2
  expect first_match(sheet, udp(:guests, :internet, 443)) == 3
  expect first_match(sheet, tcp(:guests, :internet, 444)) == 3
  expect first_match(sheet, tcp(:internet, :guests, 443)) == 3
}

test "a shared rule is listed once, and goes with the last service that needs it" {
  shared = tcp(:office_pc, :printer, 443)
  printing = Service { name: "Printing", needs: [tcp(:office_pc, :printer, 631), shared] }
  scanning = Service { name: "Scanning", needs: [shared] }
  var plan = Plan(Network { services: [printing, scanning] }, [])
  expect write_sheet(plan).size == 3
  expect plan.apply([:give_up(printing)])
  expect write_sheet(plan) == [:allow(shared), :block_the_rest]
  expect plan.apply([:give_up(scanning)])
  expect write_sheet(plan) == [:block_the_rest]
}
