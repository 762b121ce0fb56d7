// Where the reader is in the manual. None of this is saved.
import ./edits
import ./job
import ./rules/catalog
import ./rules/changes { Change }
import ./rules/devices { Device }
import ./rules/remedies { Draft, Wish }
import ./rules/separations { Separation }
import ./rules/sites { Site }
import ./rules/survey { devices_in }

pub table Chapter | title: Str {
  separations     | "Separations"
  services        | "Services"
  zones           | "Zones"
  sheet           | "Sheet and bench"
}

// What the figure is about.
pub type Subject = whole_site | reach(Device) | wish(Wish)

pub var chapter = Chapter.separations
pub var subject = Subject.whole_site

// This follows the plan, so the figure never shows a route that has since been cut.
pub live breach = if @subject is :wish(wish) { Draft(job.plan, wish).breach() } else { none }

pub fn turn_to(next: Chapter) { @chapter = next }

pub fn open(other: Site) {
  job.open(other)
  @chapter = :separations
  @subject = :whole_site
}

pub fn show(next: Subject) {
  @subject = next
  Window.focus("figure")
  Window.scroll_to("figure")
}

pub fn forget(wish: Wish) {
  if @subject == :wish(wish) { @subject = :whole_site }
}

pub fn toggle_reach(device: Device) {
  @subject = if @subject == :reach(device) { :whole_site } else { :reach(device) }
}

// Makes the change if it's available, and otherwise shows why it isn't.
pub fn request(change: Change) {
  if not edits.apply(change) { show(:wish(:change(change))) }
}

pub fn declare(separation: Separation) {
  edits.declare(separation)
  if job.plan.waiting.has(separation) { show(:wish(:separation(separation))) }
}

live is_subject_gone = match @subject {
  :wish(:separation(separation)) => not job.plan.waiting.has(separation)
  // An exception of her own needs a name that's still free, and a part doesn't.
  :wish(:change(:fit(service))) if catalog.part_for(service) is none =>
    @breach is none or job.plan.network.services.any(other => other.name == service.name)
  :wish(:change(_)) => @breach is none
  :reach(device) => not devices_in(job.plan).has(device)
  :whole_site => false
}

// A wish that's settled is forgotten, or a later change could bring its figure back unasked.
task forget_subject {
  run while @is_subject_gone

  @subject = :whole_site
}
