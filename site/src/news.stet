// Tells the installer about the effects of a change that she might not have expected.
import ./rules/changes { Change }
import ./rules/effects { Leftover, cuts_of, leftovers_of }
import ./rules/lists { distinct }
import ./rules/network { Service }
import ./rules/numbers { lost_between }
import ./rules/plan { Plan }
import ./rules/renumbering { renumbered_between }
import ./rules/survey { ruled_out, services_needing }
import ./wording {
  capitalized, caveat, cut_warnings, listed, loss_warnings, nouns, renumbering_warning,
  separation_title,
}

pub fn side_effects(before: Plan, after: Plan) -> List<Text> {
  enforced = after.in_force.filter(separation => before.waiting.has(separation))
  (was_out, is_out) = (ruled_out(before).keys(), ruled_out(after).keys())
  caveats = enforced.filter_map(separation => caveat(after, separation))
  [
    sentence("Now in force:", enforced.map(separation_title)),
    if caveats.is_empty() { none } else { caveats.join(" ") },
    sentence("Shared rules stay for", sharing_removed_rules(before, after)),
    sentence("Now unavailable:", names_except(is_out, was_out + before.network.services)),
    sentence("Now available:", names_except(was_out, is_out + after.network.services)),
  ].filter_map(line => line)
}

// What the changes cut, and the numbers that they change or lose.
pub fn costs(before: Plan, changes: [Change]) -> List<Text> {
  after = before.numbers_after(changes)
  cut_warnings(cuts_of(before.network, changes))
    + renumbered_between(before.numbers, after).map(renumbering_warning)
    + loss_warnings(lost_between(before.numbers, after))
}

// A remedy has already shown its costs, which for several moves are too long for a notice.
pub fn warnings(before: Plan, changes: [Change], are_costs_shown: Bool) -> List<Text> {
  unseen: List<Text> = if are_costs_shown { [] } else { costs(before, changes) }
  unseen + leftover_warnings(leftovers_of(before.network, changes))
}

// A sentence for each device that can still be reached.
fn leftover_warnings(leftovers: [Leftover]) -> List<Text> {
  distinct(leftovers.map(open => (open.to, open.zone))).map(((to, zone)) => {
    sources = distinct(leftovers.filter(open => open.to == to).map(open => open.from))
    "{capitalized(nouns(sources))} can still reach {to.noun} inside the {zone.label}."
  })
}

fn sentence(opening: Str, names: [Text]) -> Text? {
  if names.is_empty() { none } else { "{opening} {listed(names)}." }
}

fn names_except(services: [Service], left_out: [Service]) -> List<Text> {
  services.filter(service => not left_out.has(service)).map(service => service.name)
}

fn sharing_removed_rules(before: Plan, after: Plan) -> List<Text> {
  removed = before.network.services.filter(service => not after.network.services.has(service))
  needs = removed.flat_map(service => service.needs)
  distinct(needs.flat_map(need => services_needing(after, need)).map(service => service.name))
}
