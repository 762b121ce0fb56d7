// The site that's being worked on, which is saved in the browser, and the steps that can be undone.
// Other files can only change it through the functions here.
import storage
import extra/undo
import ./bench { Sheet }
import ./rules/desk { Desk, read_desk }
import ./rules/plan { Plan }
import ./rules/samples
import ./rules/sites { Site }
import ./rules/survey { ruled_out }
import ./site_name

var history = undo.History<Desk>.new(max_steps: 200)

live store =
  storage.slot("site", Desk(samples.hotel), from_text: read_desk, on.outside_change: forget_steps())

// Once another tab has saved, undoing a step or a name from this one would erase its work.
fn forget_steps() {
  @history.clear()
  site_name.forget_typing()
}

pub live current = @store.value.current()
pub live set_aside = @store.value.set_aside
pub live plan = @current.plan
pub live unavailable = ruled_out(@plan)
pub live sheet = Sheet(@plan)
pub live can_undo = @history.can_undo()
pub live can_redo = @history.can_redo()
pub live is_save_unreadable = @store.is_unreadable

// Saves a change, as one step to undo.
fn revise(make_change: fn(edit Desk)) {
  var next = copy @store.value
  @history.change(edit next, make_change)
  @store.set(next)
}

pub fn revise_plan(next: Plan) { revise(it => it.plan = next) }

pub fn open(other: Site) { revise(it => it.open(other)) }

pub fn discard(unwanted: Site) { revise(it => it.discard(unwanted)) }

// This is no step to undo, until it's recorded.
pub fn set_name(name: Str) { @store.set(Desk { ..@store.value, name }) }

pub fn record_rename_from(earlier: Str) { @history.record(Desk { ..@store.value, name: earlier }) }

pub fn undo_step() {
  var earlier = copy @store.value
  if @history.undo(edit earlier) { @store.set(earlier) }
}

pub fn redo_step() {
  var later = copy @store.value
  if @history.redo(edit later) { @store.set(later) }
}
