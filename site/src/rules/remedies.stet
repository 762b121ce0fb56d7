// Works out what could be given up to get something that a separation stands in the way of.
import ./changes { Change, after_changes, is_made }
import ./concessions {
  all_concessions, are_concessions, concedes_more, conceding_leaves_less,
  conceding_more_opens_nothing, concessions_only_take_away, cutting_a_hop_concedes_more,
  left_to_concede, stays_open,
}
import ./devices { Device }
import ./lists { distinct }
import ./network { Network }
import ./plan { Plan }
import ./separations { Breach, Separation, closing_hops_breaks_nothing, find_breach, keeps_all }

// What the installer is asking for.
pub type Wish = change(Change) | separation(Separation)

// The plan as it would be if a wish were simply granted, which may break its separations.
pub type Draft {
  pub readonly network: Network,
  pub readonly separations: List<Separation>,
  pub readonly wanted: List<Change>,
}
  claim grants(@network, @wanted)

pub spec fn grants(network: Network, wanted: [Change]) -> Bool {
  every change in wanted { is_made(network, change) }
}

pub fn Draft.new(plan: Plan, wish: Wish) -> Draft {
  match wish {
    :change(change) => Draft {
      network: after_changes(plan.network, [change]),
      separations: plan.in_force,
      wanted: [change],
    }
    :separation(separation) => Draft {
      network: plan.network,
      separations: [separation],
      wanted: [],
    }
  }
}

pub fn Draft.breach(self, concessions: [Change] = []) -> Breach? {
  find_breach(after_changes(@network, concessions), @separations)
}

// Each concession gives up a service or moves a device to its own zone, so none can open a route.
pub type Remedy = List<Change>

pub spec fn is_mended(draft: Draft, remedy: [Change]) -> Bool {
  after_changes(draft.network, remedy) returns _
    and keeps_all(after_changes(draft.network, remedy), draft.separations)
}

// Whatever else is fitted or moved, a network that has what she wants breaks a separation.
pub spec fn is_hopeless(draft: Draft) -> Bool {
  every network: Network {
    if grants(network, draft.wanted) { not keeps_all(network, draft.separations) }
  }
}

// These only give things up, and never the thing that she's asking for.
pub spec fn is_fair(draft: Draft, remedy: [Change]) -> Bool {
  are_concessions(remedy)
    and (every concession in remedy {
      every change in draft.wanted { not undoes(concession, change) }
    })
}

fn is_rewiring(remedy: [Change]) -> Bool { remedy.all(concession => concession is :move(_, _)) }

spec fn can_be_rewired(draft: Draft) -> Bool {
  any moves: Remedy {
    is_rewiring(moves) and is_fair(draft, moves) and is_mended(draft, moves)
  }
}

// Offers a remedy for each way of cutting the first forbidden route, with the gentlest first.
pub fn Draft.remedies(self) -> List<Remedy> {
  // A remedy cuts every forbidden route, and not just the one that's drawn.
  claim every remedy in result { is_mended(self, remedy) and is_fair(self, remedy) }

  // Where there's none, the page says that nothing she gives up would help.
  claim if result.is_empty() { keeps_all(@network, @separations) or is_hopeless(self) }

  // She never has to lose a service where giving devices their own zones would do.
  claim if can_be_rewired(self) {
    keeps_all(@network, @separations) or result.any(remedy => is_rewiring(remedy))
  }

  claim terminates

  var found = List<Remedy>()
  for cut in @next_cuts([]) {
    invariant every earlier in found { is_mended(self, earlier) and is_fair(self, earlier) }

    remedy = @trimmed(@completed(cut) else continue)
    is_new = not found.any(other => other.all(concession => remedy.has(concession)))
    if is_new { found.push(remedy) }
  }

  // That search is greedy, and can miss a remedy that takes several moves.
  if @breach() is not none
      and not found.any(remedy => is_rewiring(remedy))
      and @rewiring() is some(moves) {
    found.push(moves)
  }

  found.sorted_by(remedy => cost(remedy))
}

// The ways to cut the first forbidden route that leave another one open.
pub fn Draft.partial_cuts(self) -> List<Remedy> {
  claim every cut in result { is_fair(self, cut) }
  claim terminates

  distinct(@next_cuts([])).filter(cut => @breach(cut) is not none)
}

// A waiting separation can also be settled piecemeal, in ways that no remedy offers.
pub fn Draft.first_steps(self) -> List<Remedy> {
  if @wanted.is_empty() { @partial_cuts() } else { [] }
}

// What to apply to the plan when she picks a remedy or a first step.
pub fn Draft.changes_for(self, remedy: [Change]) -> List<Change> { @wanted + remedy }

// The positions of the hops, in the first forbidden route, that these concessions close.
pub fn Draft.hops_cut_by(self, concessions: [Change]) -> List<Int> {
  route = (@breach() else return []).route
  network = after_changes(@network, concessions)
  List.filled_by(route.size - 1, i => Int(i)).filter(i => not network.joins(route[i], route[i + 1]))
}

// Losing a service costs more than any amount of rewiring.
fn cost(concessions: [Change]) -> (Int, Int) {
  (concessions.count(concession => concession is :give_up(_)), concessions.size)
}

// Goes on cutting until no forbidden route is left. It's none if some route can't be cut.
fn Draft.completed(self, take start: Remedy) -> Remedy? {
  proved require is_fair(self, start)
  claim if result is some(remedy) {
    is_mended(self, remedy) and is_fair(self, remedy)
  } else {
    is_hopeless(self)
  }

  claim terminates

  var concessions = start
  while @breach(concessions) is not none {
    decreases left_to_concede(all_concessions(@network), concessions)

    cuts = @next_cuts(concessions)
    best = try cuts.min_by(cut => (@breach(copy concessions + cut) is not none, cost(cut)))

    // Each cut gives up something new, and there's only so much to give up.
    proof conceding_leaves_less(all_concessions(@network), concessions, best)
    concessions += best
  }

  concessions
}

// If giving every device its own zone doesn't cut the routes, then no rewiring does.
fn Draft.rewiring(self) -> Remedy? {
  claim if result is some(moves) {
    is_rewiring(moves) and is_mended(self, moves) and is_fair(self, moves)
  } else {
    not can_be_rewired(self)
  }

  all_moves = Device.all
    .map(device => Change.move(device, :own))
    .filter(move => not @wanted.any(change => undoes(move, change)))
  if @breach(all_moves) is none { return @trimmed(all_moves) }
  prove every device: Device {
    all_moves.has(:move(device, :own)) or @wanted.any(change => undoes(:move(device, :own), change))
  }

  spec isolated = after_changes(@network, all_moves)
  prove every moves: Remedy {
    if is_rewiring(moves) and is_fair(self, moves) and is_mended(self, moves) {
      keeps_all(isolated, @separations)
    }
  } by {
    conceding_more_opens_nothing(
      @network,
      moves,
      after_changes(@network, moves),
      all_moves,
      isolated,
    )
    closing_hops_breaks_nothing(after_changes(@network, moves), isolated, @separations)
  }

  none
}

// Drops each concession that the others have made needless.
fn Draft.trimmed(self, remedy: Remedy) -> Remedy {
  claim if is_mended(self, remedy) { is_mended(self, result) }
  claim every concession in result { remedy.has(concession) }

  var needed = copy remedy
  for concession in reverse remedy {
    others = needed.filter(other => other != concession)
    if @breach(others) is none { needed = others }
  }

  needed
}

// The ways to cut a forbidden route that's still open after these concessions.
fn Draft.next_cuts(self, concessions: [Change]) -> List<Remedy> {
  proved require is_fair(self, concessions)
  claim every cut in result {
    is_fair(self, cut) and concedes_more(@network, concessions, cut)
  }

  claim if result.is_empty() { is_mended(self, concessions) or is_hopeless(self) }

  route = (@breach(concessions) else return []).route
  network = after_changes(@network, concessions)
  prove grants(network, @wanted) by { concessions_only_take_away(@network, concessions) }
  var cuts = List<Remedy>()
  for i in 1..route.size {
    invariant if cuts.is_empty() {
      every k in 1..i { is_wished_for(@wanted, route[k - 1], route[k]) }
    }

    ways = @fair_cuts(network, route[i - 1], route[i])
    prove every cut in ways { concedes_more(@network, concessions, cut) } by {
      cutting_a_hop_concedes_more(@network, concessions, network, cut, route[i - 1], route[i])
    }

    cuts.append(ways)
  }

  cuts
}

// She can't have what she wants without this hop.
spec fn is_wished_for(wanted: [Change], from: Device, to: Device) -> Bool {
  every network: Network {
    if grants(network, wanted) { network.joins(from, to) }
  }
}

fn Draft.fair_cuts(self, network: Network, from: Device, to: Device) -> List<Remedy> {
  proved require grants(network, @wanted)
  claim every cut in result {
    is_fair(self, cut) and not stays_open(network, cut, from, to)
  }

  claim if result.is_empty() { is_wished_for(@wanted, from, to) }

  cuts = cuts_of_hop(network, from, to)
  cuts.filter(cut => not cut.any(concession => @wanted.any(change => undoes(concession, change))))
}

// A hop is only cut once every service across it has gone, and its ends are in different zones.
fn cuts_of_hop(network: Network, from: Device, to: Device) -> List<Remedy> {
  claim every cut in result {
    are_concessions(cut) and not stays_open(network, cut, from, to)
  }

  losses = network.services_joining(from, to).map(service => Change.give_up(service))
  if not network.share_zone(from, to) { return [losses] }
  [[Change.move(from, :own)] + losses, [Change.move(to, :own)] + losses]
}

fn undoes(concession: Change, wanted: Change) -> Bool {
  match (concession, wanted) {
    (:give_up(lost), :fit(service)) => lost == service
    (:move(isolated, _), :move(moved, _) | :unplug(moved)) => isolated == moved
    else => false
  }
}
