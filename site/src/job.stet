// The site that's being worked on, which is saved in the browser. Other files can only change it
// through the functions here.
import storage
import extra/undo
import widgets/toasts
import ./bench { Sheet }
import ./entry { Refusal, with_entry }
import ./news { side_effects, warnings }
import ./rules/changes { Change }
import ./rules/desk { Desk, read_desk }
import ./rules/lists { distinct }
import ./rules/network { Network }
import ./rules/numbers { Number, Slot, lost_between }
import ./rules/plan { Plan }
import ./rules/samples
import ./rules/separations { Separation }
import ./rules/sites { Site }
import ./rules/survey { ruled_out }
import ./wording { loss_warnings }

// The name's field while she's typing in it, and the name that the site had before.
data Renaming { typed: Text, earlier: Text }

// What the last change did inside the zones or to the numbers, and how it left them.
data Warning { text: Text, network: Network, numbers: List<Number> }

var renaming: Renaming? = none
var warning: Warning? = none
var history = undo.History<Desk>.new(max_steps: 200)

live store =
  storage.slot("site", Desk(samples.hotel), from_text: read_desk, on.outside_change: forget_steps())

// Once another tab has saved, undoing a step or a name from this one would erase its work.
fn forget_steps() {
  @history.clear()
  @renaming = none
}

pub live current = @store.value.current()
pub live set_aside = @store.value.set_aside
pub live name_in_field = @renaming?.typed else @current.name
pub live is_renaming = @renaming is not none
pub live plan = @current.plan
pub live unavailable = ruled_out(@plan)
pub live sheet = Sheet(@plan)
pub live can_undo = @history.can_undo()
pub live can_redo = @history.can_redo()

task report_unreadable_save {
  run while @store.is_unreadable

  toasts.show(
    "The saved site couldn't be read, so this is the sample hotel.",
    kind: :error,
    duration: 0s,
  )
}

// The slot copies a text that it can't read to "site.unread" before it saves over it, and a second
// one to "site.unread.2". Until then, or if there's no room, that text is still under "site".
pub fn unreadable_saves() -> List<Text> {
  keys = Storage.keys(:local).filter(key => key.starts_with("site.unread"))
  var texts = keys.filter_map(key => Storage.get(:local, key))
  if Storage.get(:local, "site") is some(text) and read_desk(text) is none { texts.push(text) }
  distinct(texts)
}

// A warning can be long, so it stays until she has read it. Its toast goes if this task is stopped.
task show_warning {
  restart on @warning

  text = copy (@warning else return).text
  _ = await toasts.show_with_button(text, "Got it", kind: :warning, duration: 0s)
}

// After an Undo or any other change, the bench might no longer agree with it.
task forget_warning {
  run while @warning is some(given)
    and (given.network != @plan.network or given.numbers != @plan.numbers)

  @warning = none
}

// Saves a change, as one step to undo.
fn revise(make_change: fn(edit Desk)) {
  var next = copy @store.value
  @history.change(edit next, make_change)
  @store.set(next)
}

fn revise_plan(next: Plan, cautions: [Text]) {
  revise(it => it.plan = next)
  if not cautions.is_empty() {
    @warning = Warning { text: cautions.join(" "), network: next.network, numbers: next.numbers }
  }
}

pub fn open(other: Site) { revise(it => it.open(other)) }

pub fn discard(unwanted: Site) { revise(it => it.discard(unwanted)) }

// Saves each keystroke, since she may reload or print without leaving the field.
pub fn type_name(typed: Str) {
  earlier = copy (@renaming?.earlier else @current.name)
  @renaming = Renaming { typed, earlier }
  @store.set(Desk { ..@store.value, name: if typed.is_blank() { earlier } else { typed.trim() } })
}

// Makes all that she typed one step to undo.
pub fn finish_renaming() {
  earlier = (@renaming.take() else return).earlier
  if earlier != @current.name { @history.record(Desk { ..@store.value, name: earlier }) }
}

pub fn cancel_renaming() {
  earlier = (@renaming.take() else return).earlier
  @store.set(Desk { ..@store.value, name: earlier })
}

pub fn declare(separation: Separation) { revise(it => it.plan.declare(separation)) }

pub fn withdraw(separation: Separation) {
  var next = copy @plan
  next.withdraw(separation)
  revise_plan(next, loss_warnings(lost_between(@plan.numbers, next.numbers)))
}

// Returns false, having changed nothing, if the changes would open a forbidden route.
pub fn apply(changes: [Change], are_costs_shown: Bool = false) -> Bool {
  var next = copy @plan
  if not next.apply(changes) { return false }
  effects = side_effects(@plan, next)
  revise_plan(next, warnings(@plan, changes, are_costs_shown))
  if not effects.is_empty() { toasts.show(effects.join(" "), duration: 7s) }
  true
}

// Whether an entry cost any number but the one in its own slot.
pub type Saved = without_losses | with_losses

// An entry that's refused changes nothing.
pub fn enter(slot: Slot, typed: Str) -> Saved fails Refusal {
  next = with_entry(@plan, slot, typed)
  lost = lost_between(@plan.numbers, next.numbers).filter(number => number.slot() != slot)
  if next != @plan { revise_plan(next, loss_warnings(lost)) }
  if lost.is_empty() { :without_losses } else { :with_losses }
}

pub fn undo_step() {
  var earlier = copy @store.value
  if @history.undo(edit earlier) { @store.set(earlier) }
}

pub fn redo_step() {
  var later = copy @store.value
  if @history.redo(edit later) { @store.set(later) }
}
