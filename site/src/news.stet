// Tells the installer about the effects of a change that she might not have expected.
import ./rules/lists { distinct }
import ./rules/plan { Plan }
import ./rules/survey { ruled_out, services_needing }
import ./wording { listed, separation_title }

pub fn side_effects(before: Plan, after: Plan) -> List<Text> {
  enforced = after.in_force.filter(separation => before.waiting.has(separation))
  [
    sentence("Now in force:", enforced.map(separation_title)),
    sentence("Shared rules stay for", sharing_removed_rules(before, after)),
    sentence("Now unavailable:", only_ruled_out_in(after, before)),
    sentence("Now available:", only_ruled_out_in(before, after)),
  ].filter_map(line => line)
}

fn sentence(opening: Str, names: [Text]) -> Text? {
  if names.is_empty() { none } else { "{opening} {listed(names)}." }
}

fn only_ruled_out_in(plan: Plan, other: Plan) -> List<Text> {
  elsewhere = ruled_out(other)
  services = ruled_out(plan)
    .keys()
    .filter(service => not elsewhere.has(service) and not other.network.services.has(service))
  services.map(service => service.name)
}

fn sharing_removed_rules(before: Plan, after: Plan) -> List<Text> {
  removed = before.network.services.filter(service => not after.network.services.has(service))
  needs = removed.flat_map(service => service.needs)
  distinct(needs.flat_map(need => services_needing(after, need)).map(service => service.name))
}
