// The site that's being worked on, which is saved in the browser. Other files can only change it
// through the functions here.
import storage
import extra/undo
import widgets/toasts
import ./bench { Sheet }
import ./entry { Refusal, with_entry }
import ./news { side_effects, warnings }
import ./rules/changes { Change }
import ./rules/desk { Desk, read_desk }
import ./rules/numbers { Slot, lost_between }
import ./rules/plan { Plan }
import ./rules/samples
import ./rules/separations { Separation }
import ./rules/sites { Site }
import ./rules/survey { ruled_out }
import ./site_name
import ./warning
import ./wording { loss_warnings }

var history = undo.History<Desk>.new(max_steps: 200)

live store =
  storage.slot("site", Desk(samples.hotel), from_text: read_desk, on.outside_change: forget_steps())

// Once another tab has saved, undoing a step or a name from this one would erase its work.
fn forget_steps() {
  @history.clear()
  site_name.forget_typing()
}

pub live current = @store.value.current()
pub live set_aside = @store.value.set_aside
pub live plan = @current.plan
pub live unavailable = ruled_out(@plan)
pub live sheet = Sheet(@plan)
pub live can_undo = @history.can_undo()
pub live can_redo = @history.can_redo()
pub live is_save_unreadable = @store.is_unreadable

// Saves a change, as one step to undo.
fn revise(make_change: fn(edit Desk)) {
  var next = copy @store.value
  @history.change(edit next, make_change)
  @store.set(next)
}

fn revise_plan(next: Plan, cautions: [Text]) {
  revise(it => it.plan = next)
  warning.give(cautions, next)
}

pub fn open(other: Site) { revise(it => it.open(other)) }

pub fn discard(unwanted: Site) { revise(it => it.discard(unwanted)) }

// This is no step to undo, until it's recorded.
pub fn set_name(name: Str) { @store.set(Desk { ..@store.value, name }) }

pub fn record_rename_from(earlier: Str) { @history.record(Desk { ..@store.value, name: earlier }) }

pub fn declare(separation: Separation) { revise(it => it.plan.declare(separation)) }

pub fn withdraw(separation: Separation) {
  var next = copy @plan
  next.withdraw(separation)
  revise_plan(next, loss_warnings(lost_between(@plan.numbers, next.numbers)))
}

// Returns false, having changed nothing, if the changes would open a forbidden route.
pub fn apply(changes: [Change], are_costs_shown: Bool = false) -> Bool {
  var next = copy @plan
  if not next.apply(changes) { return false }
  effects = side_effects(@plan, next)
  revise_plan(next, warnings(@plan, changes, are_costs_shown))
  if not effects.is_empty() { toasts.show(effects.join(" "), duration: 7s) }
  true
}

// Whether an entry cost any number but the one in its own slot.
pub type Saved = without_losses | with_losses

// An entry that's refused changes nothing.
pub fn enter(slot: Slot, typed: Str) -> Saved fails Refusal {
  next = with_entry(@plan, slot, typed)
  lost = lost_between(@plan.numbers, next.numbers).filter(number => number.slot() != slot)
  if next != @plan { revise_plan(next, loss_warnings(lost)) }
  if lost.is_empty() { :without_losses } else { :with_losses }
}

pub fn undo_step() {
  var earlier = copy @store.value
  if @history.undo(edit earlier) { @store.set(earlier) }
}

pub fn redo_step() {
  var later = copy @store.value
  if @history.redo(edit later) { @store.set(later) }
}
