// The edits that she can make to the open site's plan, each with what the page says about it.
import widgets/toasts
import ./entry { Refusal, with_entry }
import ./job
import ./news { cost_warnings, knock_on_news, leftover_warnings, number_warnings }
import ./rules/changes { Change }
import ./rules/numbers { Slot }
import ./rules/plan { Plan }
import ./rules/separations { Separation }
import ./warning

pub fn declare(separation: Separation) {
  var next = copy job.plan
  next.declare(separation)
  save(next, [])
}

pub fn withdraw(separation: Separation) {
  var next = copy job.plan
  next.withdraw(separation)
  save(next, number_warnings(job.plan.numbers, next.numbers))
}

// Returns false, having changed nothing, if the change would open a forbidden route.
pub fn apply(change: Change) -> Bool {
  next = plan_after([change]) else return false
  save_with_news(next, cost_warnings(job.plan, [change]) + leftover_warnings(job.plan, [change]))
  true
}

// A remedy has already shown its costs, which for several moves are too long for a notice.
pub fn apply_remedy(changes: [Change]) {
  next = plan_after(changes) else panic("an offered remedy is never refused")
  save_with_news(next, leftover_warnings(job.plan, changes))
}

// Whether an entry cost any number but the one in its own slot.
pub type Saved = without_losses | with_losses

// An entry that's refused changes nothing. The number that it replaces or clears isn't named.
pub fn enter(slot: Slot, typed: Str) -> Saved fails Refusal {
  next = with_entry(job.plan, slot, typed)
  losses = number_warnings(job.plan.numbers.filter(number => number.slot() != slot), next.numbers)
  if next != job.plan { save(next, losses) }
  if losses.is_empty() { :without_losses } else { :with_losses }
}

fn plan_after(changes: [Change]) -> Plan? {
  var next = copy job.plan
  if next.apply(changes) { next } else { none }
}

fn save(next: Plan, warnings: [Text]) {
  job.revise_plan(next)
  warning.give(warnings, next)
}

fn save_with_news(next: Plan, warnings: [Text]) {
  sentences = knock_on_news(job.plan, next)
  save(next, warnings)
  if not sentences.is_empty() { toasts.show(sentences.join(" "), duration: 7s) }
}
