// The words for the effects of a change that the installer might not have expected. A warning is
// about something that she may have to act on, so it stays on the screen. Mere news soon goes.
import ./rules/changes { Change }
import ./rules/effects { Cuts, cuts_of, leftovers_of }
import ./rules/lists { distinct }
import ./rules/network { Service }
import ./rules/numbers { Number, lost_between }
import ./rules/plan { Plan }
import ./rules/renumbering { Renumbering, renumbered_between }
import ./rules/survey { ruled_out, services_needing }
import ./wording {
  capitalized, caveat, listed, nouns, number_title, owner_of, separation_title, written_blocks,
}

// What the changes take from her: the traffic that they cut, and the numbers that they change or
// lose. These read the same before the changes are made and just after.
pub fn cost_warnings(before: Plan, changes: [Change]) -> List<Text> {
  cut_warnings(cuts_of(before.network, changes))
    + number_warnings(before.numbers, before.numbers_after(changes))
}

fn cut_warnings(cuts: Cuts) -> List<Text> {
  var sentences = List<Text>()
  for split in cuts.splits {
    opening = if sentences.is_empty() { "This splits" } else { "It also splits" }
    sentences.push("{opening} {split.moved.noun} from {nouns(split.left)}.")
  }

  if not cuts.splits.is_empty() {
    sentences.push("Only fitted services will pass between them.")
  }

  if not cuts.stopped.is_empty() {
    names = listed(cuts.stopped.map(service => "“{service.name}”"))
    sentences.push(
      "{names} {if cuts.stopped.size == 1 { "isn't" } else { "aren't" }} fitted, and will stop working."
    )
  }

  sentences
}

// Names each of the numbers in `before` that's changed or lost.
pub fn number_warnings(before: [Number], after: [Number]) -> List<Text> {
  renumbered_between(before, after).map(renumbering_warning)
    + loss_warnings(lost_between(before, after))
}

fn renumbering_warning(change: Renumbering) -> Text {
  verb = if change.device.is_plural { "go" } else { "goes" }
  (from, to) = (written_blocks(change.from), written_blocks(change.to))
  "{capitalized(change.device.noun)} {verb} from {from} to {to}."
}

// A sentence for each device and each zone that loses a number, with the devices first.
fn loss_warnings(lost: [Number]) -> List<Text> {
  ordered = lost.sorted_by(number => (number is not :addresses(_, _), number is :subnet(_, _)))
  distinct(ordered.map(owner_of)).map(owner => {
    theirs = ordered.filter(number => owner_of(number) == owner)
    verb = if theirs[0] is :addresses(device, _) and device.is_plural { "lose" } else { "loses" }
    "{capitalized(owner)} {verb} {listed(theirs.map(number_title))}."
  })
}

// What a removal leaves open, with a sentence for each device that can still be reached.
pub fn leftover_warnings(before: Plan, changes: [Change]) -> List<Text> {
  leftovers = leftovers_of(before.network, changes)
  distinct(leftovers.map(open => (open.to, open.zone))).map(((to, zone)) => {
    sources = distinct(leftovers.filter(open => open.to == to).map(open => open.from))
    "{capitalized(nouns(sources))} can still reach {to.noun} inside the {zone.label}."
  })
}

// What else has changed: the separations in force, the shared rules and the parts on offer.
pub fn knock_on_news(before: Plan, after: Plan) -> List<Text> {
  enforced = after.in_force.filter(separation => before.waiting.has(separation))
  (was_out, is_out) = (ruled_out(before).keys(), ruled_out(after).keys())
  caveats = enforced.filter_map(separation => caveat(after, separation))
  [
    sentence("Now in force:", enforced.map(separation_title)),
    if caveats.is_empty() { none } else { caveats.join(" ") },
    sentence("Shared rules stay for", sharing_removed_rules(before, after)),
    sentence("Now unavailable:", names_except(is_out, was_out + before.network.services)),
    sentence("Now available:", names_except(was_out, is_out + after.network.services)),
  ].filter_map(line => line)
}

fn sentence(opening: Str, names: [Text]) -> Text? {
  if names.is_empty() { none } else { "{opening} {listed(names)}." }
}

fn names_except(services: [Service], left_out: [Service]) -> List<Text> {
  services.filter(service => not left_out.has(service)).map(service => service.name)
}

fn sharing_removed_rules(before: Plan, after: Plan) -> List<Text> {
  removed = before.network.services.filter(service => not after.network.services.has(service))
  needs = removed.flat_map(service => service.needs)
  distinct(needs.flat_map(need => services_needing(after, need)).map(service => service.name))
}
