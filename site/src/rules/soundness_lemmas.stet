// The steps that prove that each edit leaves a site's numbers sound. Nothing here runs.
import ./devices { Device }
import ./network { Network }
import ./numbers { Number }
import ./separations { Separation }
import ./soundness {
  are_sound, collide, has_place, is_same_place, is_well_formed, is_won, may_enter, outlasts,
}

// Each number has a place and none collide, though a device's may not fit its subnet.
pub spec fn are_apart(numbers: [Number], network: Network, separations: [Separation]) -> Bool {
  every number in numbers {
    has_place(number.slot(), network, separations)
      and (every other in numbers { other.slot() == number.slot() or not collide(number, other) })
  }
}

pub proof fn a_sound_number_meets_no_other(
  before: [Number],
  added: Number,
  after: [Number],
  network: Network,
  separations: [Separation],
) {
  require are_sound(before, network, separations) and may_enter(added, before, network, separations)
  require every number in after { number == added or before.has(number) }
  claim are_apart(after, network, separations)

  // The new number was checked against the others, and not they against it.
  prove every other in before { collide(other, added) == collide(added, other) }
}

pub proof fn those_that_fit_are_sound(
  before: [Number],
  after: [Number],
  network: Network,
  separations: [Separation],
) {
  require are_apart(before, network, separations) and after.all_distinct(number => number.slot())
  require every number in after {
    before.has(number) and is_well_formed(number, after, network)
  }

  claim are_sound(after, network, separations)
}

// A device that stays in its zone keeps that zone from being empty, so its subnet stays too.
pub proof fn those_that_outlast_are_sound(
  numbers: [Number],
  kept: [Number],
  before: Network,
  after: Network,
  separations: [Separation],
) {
  require are_sound(numbers, before, separations) and kept.all_distinct(number => number.slot())
  require every number: Number {
    kept.has(number) == (numbers.has(number) and outlasts(number, before, after, separations))
  }

  claim are_sound(kept, after, separations)
}

// A device that arrives keeps its new zone from being empty, so that zone's subnet stays.
pub proof fn those_that_arrive_are_sound(
  numbers: [Number],
  kept: [Number],
  renumbered: [Number],
  before: Network,
  after: Network,
  separations: [Separation],
) {
  require are_sound(numbers, before, separations) and are_sound(kept, after, separations)
  require renumbered.all_distinct(number => number.slot())
  require every number: Number {
    kept.has(number) == (numbers.has(number) and outlasts(number, before, after, separations))
  }

  require every number: Number {
    renumbered.has(number)
      == (kept.has(number) or is_won(number, numbers, before, after, separations))
  }

  claim are_sound(renumbered, after, separations)

  prove every number in renumbered {
    if not kept.has(number) {
      has_place(number.slot(), after, separations) and is_well_formed(number, kept, after)
    }
  } by {
    if not kept.has(number) {
      a_same_place_fits(number, numbers, kept, before, after, separations)
    }
  }

  prove every number in renumbered { has_place(number.slot(), after, separations) }
  prove every number in renumbered { is_well_formed(number, renumbered, after) }
  prove every number in renumbered {
    every other in renumbered { collide(number, other) == collide(other, number) }
  }

  prove are_apart(renumbered, after, separations)
}

proof fn a_same_place_fits(
  number: Number,
  numbers: [Number],
  kept: [Number],
  before: Network,
  after: Network,
  separations: [Separation],
) {
  require are_sound(numbers, before, separations) and is_same_place(number, numbers, before, after)
  require every other in numbers {
    if outlasts(other, before, after, separations) { kept.has(other) }
  }

  claim has_place(number.slot(), after, separations) and is_well_formed(number, kept, after)
}

// A device's own zone has no subnet until the device is in it.
pub proof fn only_a_shared_zone_has_a_place(
  number: Number,
  device: Device,
  numbers: [Number],
  before: Network,
  after: Network,
  separations: [Separation],
) {
  require are_sound(numbers, before, separations) and is_same_place(number, numbers, before, after)
  require number.slot() == :addresses(device)
  claim after.zone_of(device) != :own
}

pub proof fn order_of_separations_is_no_matter(
  numbers: [Number],
  network: Network,
  separations: [Separation],
  reordered: [Separation],
) {
  require are_sound(numbers, network, separations)
  require every apart: Separation { reordered.has(apart) == separations.has(apart) }
  claim are_sound(numbers, network, reordered)
}
