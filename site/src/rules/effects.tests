import ./devices { Zone }
import ./helpers { Builder }
import ./network { Connection, tcp }
import ./plan { Plan }
import ./sheet { Rule, first_match, permits, write_sheet }

// No service uses this port, so only a shared zone lets it through.
fn probe(from: Device, to: Device) -> Connection { tcp(from, to, 7) }

fn sheet_of(given: Network) -> List<Rule> { write_sheet(Plan(given, [])) }

// A generated network, with some of the catalog fitted too.
fn network_with_parts(seed: Int, picks: [u8]) -> Network {
  var builder = Builder(seed)
  fits = picks.map(pick => Change.fit(catalog.parts[pick % catalog.parts.size].service))
  after_changes(builder.plan().network, fits)
}

test "what moves are said to cut is what the bench stops allowing" (
  seed: Int,
  picks: List<u8>,
  moves: List<(Device, Zone)>,
  gives_up: Bool,
) {
  before = network_with_parts(seed, picks)
  var steps = moves.map(((device, zone)) => Change.move(device, zone))
  if gives_up and before.services.last() is some(lost) { steps.push(:give_up(lost)) }
  (earlier, later) = (sheet_of(before), sheet_of(after_changes(before, steps)))

  var expected = Cuts { splits: [], stopped: [] }
  for moved in Device.all.filter(device => moves.any(move => move.0 == device)) {
    left = Device.all.filter(
      to => to != moved
        and permits(earlier, probe(moved, to))
        and not permits(later, probe(moved, to))
    )
    if not left.is_empty() { expected.splits.push(Split { moved, left }) }
  }

  for service in catalog.parts.map(part => part.service) {
    if moves.is_empty() or before.services.has(service) { continue }
    if service.needs.all(need => permits(earlier, need))
        and service.needs.any(need => not permits(later, need)) {
      expected.stopped.push(service)
    }
  }

  expect cuts_of(before, steps) == expected
}

test "what a removal is said to leave open is what the bench then allows by a zone's rule" (
  seed: Int,
  picks: List<u8>,
  isolated: Device,
) {
  before = network_with_parts(seed, picks)
  for lost in before.services {
    steps = [Change.give_up(lost), Change.move(isolated, :own)]
    later = sheet_of(after_changes(before, steps))
    var expected = List<Leftover>()
    for need in lost.needs {
      if first_match(later, probe(need.from, need.to)) is some(at)
          and later[at] is :allow_within(zone, _) {
        expect permits(later, need)
        expected.push(Leftover { from: need.from, to: need.to, zone })
      }
    }

    expect leftovers_of(before, steps) == expected
  }
}
