// What giving things up does to a network, for the proofs about remedies. Nothing here runs.
import ./changes { Change, is_fitted_after, is_outcome, place_after }
import ./devices { Device, Zone }
import ./network { Network, Service }

pub spec fn are_concessions(changes: [Change]) -> Bool {
  every change in changes { change is :give_up(_) | :move(_, :own) }
}

// Whether a hop is left after these concessions, in whatever order they're made.
pub spec fn stays_open(network: Network, concessions: [Change], from: Device, to: Device) -> Bool {
  is_isolated = concessions.has(:move(from, :own)) or concessions.has(:move(to, :own))
  (network.share_zone(from, to) and not is_isolated)
    or (any service in network.services {
      service.joins(from, to) and not concessions.has(:give_up(service))
    })
}

pub proof fn concessions_only_take_away(network: Network, concessions: [Change]) {
  require are_concessions(concessions)
  claim every service: Service {
    is_fitted_after(network, concessions, service)
      == (network.services.has(service) and not concessions.has(:give_up(service)))
  }

  claim every device: Device {
    place_after(network, concessions, device)
      == if concessions.has(:move(device, :own)) {
        some(Zone.own)
      } else {
        network.zones.get(device)
      }
  }
}

pub proof fn hops_after(network: Network, concessions: [Change], after: Network) {
  require are_concessions(concessions) and is_outcome(network, concessions, after)
  claim every from: Device {
    every to: Device {
      after.joins(from, to) == stays_open(network, concessions, from, to)
    }
  }

  concessions_only_take_away(network, concessions)
}

pub proof fn conceding_more_opens_nothing(
  network: Network,
  fewer: [Change],
  after_fewer: Network,
  more: [Change],
  after_more: Network,
) {
  require are_concessions(more) and (every concession in fewer { more.has(concession) })
  require is_outcome(network, fewer, after_fewer) and is_outcome(network, more, after_more)
  claim after_more.has_no_hop_beyond(after_fewer)

  concessions_only_take_away(network, fewer)
  concessions_only_take_away(network, more)
  prove every service in after_more.services { after_fewer.services.has(service) }
  prove every device: Device {
    after_more.zone_of(device) == :own or after_more.zone_of(device) == after_fewer.zone_of(device)
  }
}

pub spec fn all_concessions(network: Network) -> [Change] {
  network.services.map(service => Change.give_up(service))
    + Device.all.map(device => Change.move(device, :own))
}

pub spec fn concedes_more(network: Network, made: [Change], cut: [Change]) -> Bool {
  any concession in all_concessions(network) { cut.has(concession) and not made.has(concession) }
}

pub spec fn left_to_concede(options: [Change], made: [Change]) -> Int {
  options.count(option => not made.has(option))
}

pub proof fn conceding_leaves_less(options: [Change], made: [Change], cut: [Change]) {
  claim left_to_concede(options, made + cut) <= left_to_concede(options, made)
  claim if (any option in options { cut.has(option) and not made.has(option) }) {
    left_to_concede(options, made + cut) < left_to_concede(options, made)
  }

  if options.size > 0 {
    conceding_leaves_less(options[..options.size - 1], made, cut)
  }
}

pub proof fn cutting_a_hop_concedes_more(
  network: Network,
  made: [Change],
  now: Network,
  cut: [Change],
  from: Device,
  to: Device,
) {
  require are_concessions(made) and is_outcome(network, made, now)
  require now.joins(from, to) and not stays_open(now, cut, from, to)
  claim concedes_more(network, made, cut)

  concessions_only_take_away(network, made)
  prove every service in network.services { all_concessions(network).has(:give_up(service)) }
  prove all_concessions(network).has(:move(from, :own))
    and all_concessions(network).has(:move(to, :own))
}
