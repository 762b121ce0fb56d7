// What the installer can count on, worded from her side. Nothing here runs: it's all proved. The
// subjects are those of "What's proved" in README.md.
import ./addresses { Address, Block, is_private }
import ./changes { Change, after_changes, changes_add_up, is_made }
import ./concessions { concessions_only_take_away, hops_after }
import ./devices { Device, Zone }
import ./effects { Leftover, cuts_of, leftovers_of, names }
import ./network { Connection, Network, Service }
import ./numbers { Lan, Number, Vlan, lan_of, lost_between }
import ./plan { Plan }
import ./remedies { Draft, Remedy, Wish, grants }
import ./renumbering { Renumbering, renumbered_between }
import ./routes { is_route }
import ./separations { Separation, closing_hops_breaks_nothing, keeps_all }
import ./sheet { is_needed, permits, write_sheet }
import ./soundness { is_given, is_in_subnet, is_same_place }
import ./soundness_lemmas { only_a_shared_zone_has_a_place }

// ---- Separations and routes ----

pub proof fn a_move_changes_just_that_device(before: Network, device: Device, zone: Zone) {
  spec after = after_changes(before, [:move(device, zone)])
  claim device.is_outside or after.zone_of(device) == zone
  claim differs_only_at(before, after, device)
}

pub proof fn unplugging_changes_just_that_device(before: Network, device: Device) {
  spec after = after_changes(before, [:unplug(device)])
  claim not after.zones.has(device)
  claim differs_only_at(before, after, device)
}

spec fn differs_only_at(before: Network, after: Network, device: Device) -> Bool {
  identical(after.services, before.services)
    and (every other: Device {
      other == device or after.zones.get(other) == before.zones.get(other)
    })
}

pub proof fn removing_a_service_is_never_refused(plan: Plan, service: Service) {
  claim plan.breach_after([:give_up(service)]) is none

  after = after_changes(plan.network, [:give_up(service)])
  closing_hops_breaks_nothing(plan.network, after, plan.in_force)
}

pub proof fn unplugging_is_never_refused(plan: Plan, device: Device) {
  claim plan.breach_after([:unplug(device)]) is none

  after = after_changes(plan.network, [:unplug(device)])
  closing_hops_breaks_nothing(plan.network, after, plan.in_force)
}

// ---- Remedies ----

// This makes the same calls as a remedy's button. It isn't a lemma, since `apply` edits the plan,
// so it returns a Bool that only the prover reads.
pub fn a_remedy_is_accepted_and_grants_the_wish(
  plan: Plan,
  wish: Wish,
  remedy: Remedy,
) -> ProofOnly<Bool> {
  claim result

  draft = Draft(plan, wish)
  if not draft.remedies().has(remedy) { return proof_only(true) }
  changes = draft.changes_for(remedy)
  outcome = after_changes(copy plan.network, changes)
  checked = after_changes(copy draft.network, remedy)
  proof changes_add_up(plan.network, draft.wanted, draft.network, remedy)
  proof concessions_only_take_away(draft.network, remedy)
  proof hops_after(draft.network, remedy, outcome)
  proof hops_after(draft.network, remedy, checked)
  proof closing_hops_breaks_nothing(checked, outcome, draft.separations)
  prove if wish is :separation(_) { keeps_all(outcome, plan.in_force) } by {
    closing_hops_breaks_nothing(plan.network, outcome, plan.in_force)
  }

  prove grants(outcome, draft.wanted)

  var mended = copy plan
  is_accepted = mended.apply(changes)
  proof_only(
    is_accepted and is_granted(mended, wish) and mended.network.has_no_hop_beyond(draft.network)
  )
}

spec fn is_granted(plan: Plan, wish: Wish) -> Bool {
  match wish {
    :change(change) => is_made(plan.network, change)
    :separation(separation) => plan.in_force.has(separation) or not plan.has(separation)
  }
}

// This does the same for a step's button.
pub fn a_first_step_is_accepted(plan: Plan, wish: Wish, step: Remedy) -> ProofOnly<Bool> {
  claim result

  draft = Draft(plan, wish)
  if not draft.first_steps().has(step) { return proof_only(true) }
  changes = draft.changes_for(step)
  outcome = after_changes(copy plan.network, changes)
  proof hops_after(plan.network, changes, outcome)
  proof closing_hops_breaks_nothing(plan.network, outcome, plan.in_force)

  var narrowed = copy plan
  is_accepted = narrowed.apply(changes)
  proof_only(is_accepted)
}

pub proof fn a_refused_move_has_a_remedy(plan: Plan, device: Device, zone: Zone) {
  require plan.breach_after([:move(device, zone)]) is not none
  claim not Draft(plan, :change(:move(device, zone))).remedies().is_empty()

  // At worst, the device is left alone in its zone, with no services.
  alone = Network {}.with_device(device, zone)
  prove grants(alone, [:move(device, zone)])
  prove every apart in plan.in_force { apart.from != apart.to } by {
    prove not is_route(plan.network, [apart.from], apart.from, apart.to)
  }

  prove keeps_all(alone, plan.in_force)
}

pub proof fn a_waiting_separation_has_a_remedy(plan: Plan, separation: Separation) {
  require plan.waiting.has(separation) and separation.from != separation.to
  claim not Draft(plan, :separation(separation)).remedies().is_empty()

  prove keeps_all(Network {}, [separation])
}

// This is what the page says when it has no remedy to offer.
pub proof fn a_service_with_no_remedy_crosses_a_separation_by_itself(plan: Plan, service: Service) {
  require plan.breach_after([:fit(service)]) is not none
  require Draft(plan, :change(:fit(service))).remedies().is_empty()
  claim not keeps_all(Network { services: [service] }, plan.in_force)
}

// ---- The sheet and the bench ----

// An intruder who hops from each of these devices to the next, by any connections that the sheet
// permits, never ends up across a separation.
pub proof fn no_hopping_crosses_a_separation(plan: Plan, visited: List<Device>) {
  require visited.size > 0
  require every i in 1..visited.size { can_hop(plan, visited[i - 1], visited[i]) }
  claim not plan.in_force.has(Separation { from: visited[0], to: visited[visited.size - 1] })

  prove is_route(
    plan.network,
    route_along(plan.network, visited),
    visited[0],
    visited[visited.size - 1],
  )
}

// Leaves out each hop between two addresses of one device.
fn route_along(network: Network, visited: [Device]) -> List<Device> {
  proved require visited.size > 0
  proved require every i in 1..visited.size {
    visited[i - 1] == visited[i] or network.joins(visited[i - 1], visited[i])
  }

  claim is_route(network, result, visited[0], visited[visited.size - 1])
  claim never panics

  var route: List<Device> = [visited[0]]
  for i in 1..visited.size {
    if visited[i] != visited[i - 1] { route.push(visited[i]) }
  }

  route
}

spec fn can_hop(plan: Plan, from: Device, to: Device) -> Bool {
  any attempt: Connection {
    attempt.from == from and attempt.to == to and permits(write_sheet(plan), attempt)
  }
}

// No rule above it on the sheet ever stops a fitted service from working.
pub proof fn fitted_services_work(plan: Plan, service: Service) {
  require plan.network.services.has(service)
  claim every need in service.needs { permits(write_sheet(plan), need) }
}

// Fitting a service opens what it needs, and nothing else.
pub proof fn a_service_opens_only_its_needs(
  before: Plan,
  after: Plan,
  service: Service,
  attempt: Connection,
) {
  require identical(after.network, after_changes(before.network, [:fit(service)]))
  require attempt.from != attempt.to or identical(after.numbers, before.numbers)
  claim permits(write_sheet(after), attempt)
    == (permits(write_sheet(before), attempt) or service.needs.any(need => need.covers(attempt)))
}

// A move never blocks a connection without naming its two ends. Between any two that it names,
// everything passed before, and afterward only what a fitted service needs.
pub proof fn a_move_cuts_just_what_it_says(
  before: Plan,
  after: Plan,
  device: Device,
  zone: Zone,
  attempt: Connection,
) {
  require identical(after.network, after_changes(before.network, [:move(device, zone)]))
  require attempt.from != attempt.to

  spec splits = cuts_of(before.network, [:move(device, zone)]).splits
  spec is_named = names(splits, attempt.from, attempt.to) or names(splits, attempt.to, attempt.from)
  claim (permits(write_sheet(before), attempt) and not permits(write_sheet(after), attempt))
    == (is_named and not is_needed(after.network, attempt))
}

pub proof fn removing_a_service_leaves_the_others_working(
  before: Plan,
  after: Plan,
  removed: Service,
  other: Service,
) {
  require identical(after.network, after_changes(before.network, [:give_up(removed)]))
  require before.network.services.has(other) and other != removed
  claim every need in other.needs { permits(write_sheet(after), need) }
  claim not after.network.services.has(removed)

  fitted_services_work(after, other)
}

// A removed service's connection is still allowed just if she's told so, or another service needs
// it.
pub proof fn a_removal_leaves_open_just_what_it_says(
  before: Plan,
  after: Plan,
  removed: Service,
  need: Connection,
) {
  require identical(after.network, after_changes(before.network, [:give_up(removed)]))
  require before.network.services.has(removed) and removed.needs.has(need) and need.from != need.to

  spec open = Leftover { from: need.from, to: need.to, zone: after.network.zone_of(need.to) }
  spec is_named = leftovers_of(before.network, [:give_up(removed)]).has(open)
  claim permits(write_sheet(after), need) == (is_named or is_needed(after.network, need))
}

// ---- Numbers ----

pub proof fn no_address_has_two_owners(plan: Plan, address: Address, one: Device, other: Device) {
  require is_given(plan.numbers, one, address) and is_given(plan.numbers, other, address)
  claim one == other
}

pub proof fn no_address_is_in_two_zones(plan: Plan, address: Address, one: Lan, other: Lan) {
  require is_in_subnet(plan.numbers, one, address) and is_in_subnet(plan.numbers, other, address)
  claim one == other and is_private(address)
}

pub proof fn no_vlan_has_two_zones(plan: Plan, vlan: Vlan, one: Lan, other: Lan) {
  require plan.numbers.has(:vlan(one, vlan)) and plan.numbers.has(:vlan(other, vlan))
  claim one == other
}

pub proof fn an_address_is_where_its_owner_is(plan: Plan, address: Address, owner: Device) {
  require is_given(plan.numbers, owner, address)
  claim owner != :internet and is_private(address) == not owner.is_outside
  claim owner.is_outside or is_in_subnet(plan.numbers, lan_of(plan.network, owner), address)
}

// No change to the network takes a party's addresses, or those of a device that stays where it is.
pub proof fn staying_put_loses_nothing(
  plan: Plan,
  changes: List<Change>,
  number: Number,
  owner: Device,
) {
  spec after = after_changes(plan.network, changes)

  require number.slot() == :addresses(owner)
  require owner.is_outside
    or (after.zones.has(owner) and after.zone_of(owner) == plan.network.zone_of(owner))

  claim not lost_between(plan.numbers, plan.numbers_after(changes)).has(number)
  claim plan.numbers_after(changes).has(number) == plan.numbers.has(number)
}

// A device with no address gets none, and one that moves to its own zone is left with none.
pub proof fn no_address_is_made_up(plan: Plan, changes: List<Change>, got: Number, device: Device) {
  require plan.numbers_after(changes).has(got) and got.slot() == :addresses(device)
  claim any had in plan.numbers { had.slot() == :addresses(device) }
  claim plan.network.zone_of(device) == :own
    or after_changes(plan.network, changes).zone_of(device) != :own

  after = after_changes(plan.network, changes)
  if is_same_place(got, plan.numbers, plan.network, after) {
    only_a_shared_zone_has_a_place(
      got,
      device,
      plan.numbers,
      plan.network,
      after,
      plan.in_force + plan.waiting,
    )
  }
}

// An address that she had is still there, or is named as lost, or is named as changed. It's never
// two of those.
pub proof fn an_address_that_goes_is_named_once(
  plan: Plan,
  changes: List<Change>,
  device: Device,
  had: List<Block>,
) {
  require plan.numbers.has(:addresses(device, had))

  spec after = plan.numbers_after(changes)
  spec is_lost = lost_between(plan.numbers, after).has(:addresses(device, had))
  spec is_changed = any change in renumbered_between(plan.numbers, after) {
    change.device == device and change.from == had
  }

  claim after.has(:addresses(device, had)) == not (is_lost or is_changed)
  claim not (is_lost and is_changed)

  prove every number in after {
    if number is :addresses(owner, got) and owner == device and got != had {
      renumbered_between(plan.numbers, after).has(Renumbering { device, from: had, to: got })
    }
  }
}

// A device gets a new address just if that very one is named. `Plan.apply` leaves a plan with the
// numbers that `numbers_after` gives, which is also what a remedy or a step shows.
pub proof fn a_device_gets_just_the_address_that_was_said(
  plan: Plan,
  changes: List<Change>,
  device: Device,
  got: List<Block>,
) {
  spec after = plan.numbers_after(changes)
  spec is_said = any change in renumbered_between(plan.numbers, after) {
    change.device == device and change.to == got
  }

  claim is_said
    == (after.has(:addresses(device, got)) and not plan.numbers.has(:addresses(device, got)))

  if after.has(:addresses(device, got)) {
    no_address_is_made_up(plan, changes, :addresses(device, got), device)
    prove every number in plan.numbers {
      if number is :addresses(owner, had) and owner == device and had != got {
        renumbered_between(plan.numbers, after).has(Renumbering { device, from: had, to: got })
      }
    }
  }
}

// Remedies and steps are worked out from the draft alone.
pub proof fn numbers_alter_no_option(
  plan: Plan,
  renumbered: Plan,
  changes: List<Change>,
  wish: Wish,
  attempt: Connection,
) {
  require identical(plan.network, renumbered.network)
    and identical(plan.in_force, renumbered.in_force)
  claim (plan.breach_after(changes) is none) == (renumbered.breach_after(changes) is none)
  claim identical(Draft(plan, wish), Draft(renumbered, wish))
  claim attempt.from == attempt.to
    or permits(write_sheet(plan), attempt) == permits(write_sheet(renumbered), attempt)
}
