// The site that's being worked on. Other files can only change it through the functions here.
import widgets/toasts
import ./news { side_effects }
import ./notation { lines_of }
import ./rules/changes { Change }
import ./rules/samples
import ./rules/separations { Separation }
import ./rules/survey { ruled_out }

pub var current = samples.hotel
pub live plan = @current.plan
pub live unavailable = ruled_out(@plan)
pub live lines = lines_of(@plan)

pub fn declare(separation: Separation) { @current.plan.declare(separation) }

pub fn withdraw(separation: Separation) { @current.plan.withdraw(separation) }

// Returns false, having changed nothing, if the changes would open a forbidden route.
pub fn apply(changes: [Change]) -> Bool {
  before = copy @plan
  if not @current.plan.apply(changes) { return false }
  effects = side_effects(before, @plan)
  if not effects.is_empty() { toasts.show(effects.join(" "), duration: 7s) }
  true
}
