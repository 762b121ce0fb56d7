// A site's plan: its network, the separations that the network has to keep, and its numbers.
import ./changes { Change, after_changes }
import ./lists { has_repeats }
import ./network { Network }
import ./numbers { Flaw, Number, Slot, are_flawless, flaw_in, still_fitting, still_in_place }
import ./renumbering { places_kept }
import ./routes { is_route }
import ./separations { Breach, Separation, find_breach, keeps, keeps_all }
import ./soundness { are_sound, is_well_formed, is_won, may_enter, outlasts }
import ./soundness_lemmas {
  a_sound_number_meets_no_other, order_of_separations_is_no_matter, those_that_arrive_are_sound,
  those_that_fit_are_sound, those_that_outlast_are_sound,
}

// Other files can't write these fields, so no handler can make a plan that breaks the claims.
pub type Plan {
  pub readonly network: Network,
  pub readonly in_force: List<Separation>,
  pub readonly waiting: List<Separation>,
  pub readonly numbers: List<Number>,
}
  // No route, however long, breaks a separation that's in force.
  claim keeps_all(@network, @in_force)
  // A separation waits only for as long as some route breaks it.
  claim every separation in @waiting { not keeps(@network, separation) }
  claim are_sound(@numbers, @network, @in_force + @waiting)

// Puts in force the separations that the network keeps, and leaves the others waiting.
pub fn Plan.new(take network: Network, separations: [Separation]) -> Plan {
  claim identical(result.network, network)
  claim every separation: Separation { result.has(separation) == separations.has(separation) }

  in_force = separations.filter(separation => separation.holds_in(network))
  waiting = separations.filter(separation => not separation.holds_in(network))
  Plan { network, in_force, waiting, numbers: [] }
}

pub fn Plan.separations(self) -> List<Separation> { copy @in_force + copy @waiting }

pub fn Plan.has(self, separation: Separation) -> Bool {
  @in_force.has(separation) or @waiting.has(separation)
}

// The forbidden route that these changes would open. They're available if there's none.
pub fn Plan.breach_after(self, changes: [Change]) -> Breach? {
  claim (result is none) == keeps_all(after_changes(@network, changes), @in_force)
  claim if result is some(Breach { separation, route }) {
    @in_force.has(separation)
      and is_route(after_changes(@network, changes), route, separation.from, separation.to)
  }

  find_breach(after_changes(@network, changes), @in_force)
}

// The numbers that would outlast these changes, and the addresses that moved devices would get.
pub fn Plan.numbers_after(self, changes: [Change]) -> List<Number> {
  spec outcome = after_changes(@network, changes)
  claim result.all_distinct(number => number.slot())
  claim every number: Number {
    result.has(number)
      == ((@numbers.has(number) and outlasts(number, @network, outcome, @in_force + @waiting))
        or is_won(number, @numbers, @network, outcome, @in_force + @waiting))
  }

  claim are_sound(result, outcome, @in_force + @waiting)

  after = after_changes(@network, changes)
  kept = still_in_place(@numbers, @network, after, @separations())
  arrived = places_kept(@numbers, kept, @network, after)
  spec separations = @in_force + @waiting
  proof those_that_outlast_are_sound(@numbers, kept, @network, after, separations)
  proof those_that_arrive_are_sound(@numbers, kept, kept + arrived, @network, after, separations)
  kept + arrived
}

// Makes all of the changes, or returns false and makes none. A waiting separation comes into force
// once they've cut its last route.
pub fn Plan.apply(edit self, changes: [Change]) -> Bool {
  spec wanted = after_changes(old @network, changes)
  claim result == keeps_all(wanted, old @in_force)
  claim if result { identical(@network, wanted) } else { identical(self, old self) }
  claim every separation in old @in_force { @in_force.has(separation) }
  claim every separation: Separation { @has(separation) == (old self).has(separation) }
  claim if (old self).is_loadable() { @is_loadable() }
  claim if result { identical(@numbers, (old self).numbers_after(changes)) }

  if @breach_after(changes) is not none { return false }
  var next = Plan(after_changes(copy @network, changes), @separations())
  kept = @numbers_after(changes)
  proof order_of_separations_is_no_matter(
    kept,
    next.network,
    @in_force + @waiting,
    next.in_force + next.waiting,
  )
  next.numbers = kept
  self = next
  true
}

// Nothing is given up for a new separation. If the network breaks it, it waits.
pub fn Plan.declare(edit self, separation: Separation) {
  claim identical(@network, old @network)
  claim identical(@numbers, old @numbers)
  claim @in_force.has(separation) == keeps(@network, separation)
  claim if (old self).is_loadable() and separation.from != separation.to { @is_loadable() }
  claim every other: Separation {
    @has(other) == ((old self).has(other) or other == separation)
  }

  if @has(separation) { return }
  if separation.holds_in(@network) { @in_force.push(separation) } else { @waiting.push(separation) }
}

pub fn Plan.withdraw(edit self, separation: Separation) {
  claim identical(@network, old @network)
  claim if (old self).is_loadable() { @is_loadable() }
  claim every other: Separation {
    @has(other) == ((old self).has(other) and other != separation)
  }

  claim every number: Number {
    @numbers.has(number)
      == ((old @numbers).has(number) and outlasts(number, @network, @network, @in_force + @waiting))
  }

  // A device that only this separation named leaves the site with it.
  remaining = @separations().filter(other => other != separation)
  @numbers = still_in_place(@numbers, @network, @network, remaining)
  @in_force.retain(other => other != separation)
  @waiting.retain(other => other != separation)
}

// Puts a number in its slot, or returns why not and changes nothing.
pub fn Plan.enter(edit self, number: Number) -> Flaw? {
  claim (result is none) == may_enter(number, old @numbers, @network, @in_force + @waiting)
  claim if result is none { @numbers.has(number) } else { identical(self, old self) }
  claim if result is none { @differs_only_in(number.slot(), old self) }

  if flaw_in(number, @numbers, @network, @separations()) is some(flaw) { return flaw }
  if @numbers.has(number) { return none }
  spec separations = @in_force + @waiting
  kept = @numbers.filter(other => other.slot() != number.slot()) + [number]
  proof a_sound_number_meets_no_other(@numbers, number, kept, @network, separations)
  @numbers = still_fitting(kept, @network)
  proof those_that_fit_are_sound(kept, @numbers, @network, separations)
  none
}

pub fn Plan.clear(edit self, slot: Slot) {
  claim every number in @numbers { number.slot() != slot }
  claim @differs_only_in(slot, old self)

  @numbers = still_fitting(@numbers.filter(other => other.slot() != slot), @network)
}

// Nothing else has changed, except that a device which no longer fits has lost its addresses.
pub spec fn Plan.differs_only_in(self, slot: Slot, before: Plan) -> Bool {
  identical(@network, before.network)
    and identical(@in_force, before.in_force)
    and identical(@waiting, before.waiting)
    and (every number: Number {
      number.slot() == slot
        or @numbers.has(number)
          == (before.numbers.has(number) and is_well_formed(number, @numbers, @network))
    })
}

// What's saved doesn't say which separations are in force. Loading works that out again, so a file
// that's been edited by hand can't pass off a broken one as kept. A site with no numbers is saved
// without that field, as it was before there were any.
pub data SavedPlan {
  network: Network,
  separations: List<Separation>,
  numbers: List<Number>? = none,
}

// Loading refuses any other plan, so an edit that made one would lose her site at the next reload.
pub spec fn Plan.is_loadable(self) -> Bool {
  @network.services.all_distinct(it => it)
    and @in_force.all_distinct(it => it)
    and @waiting.all_distinct(it => it)
    and (every separation: Separation {
      if @has(separation) { separation.from != separation.to }
    })
}

pub Plan is StandIn {
  fn stand_in(self) -> SavedPlan {
    numbers: List<Number>? = if @numbers.is_empty() { none } else { @numbers }
    SavedPlan { network: @network, separations: @separations(), numbers }
  }

  fn from_stand_in(take saved: SavedPlan) -> Plan? {
    if has_repeats(saved.network.services) or has_repeats(saved.separations) { return none }
    if saved.separations.any(separation => separation.from == separation.to) { return none }
    numbers = saved.numbers else []
    if not are_flawless(numbers, saved.network, saved.separations) { return none }
    Plan { ..Plan(saved.network, saved.separations), numbers }
  }
}

pub proof fn a_saved_plan_loads_as_it_was(plan: Plan) {
  require plan.is_loadable()
  claim identical(Plan.from_stand_in(plan.stand_in()), some(plan))
}

pub proof fn a_loaded_plan_loads_again(saved: SavedPlan) {
  claim if Plan.from_stand_in(saved) is some(plan) { plan.is_loadable() }
}
