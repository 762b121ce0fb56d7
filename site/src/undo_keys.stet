// Ctrl+Z and Ctrl+Shift+Z. The browser's own undo is never left to act, since it goes back through
// the typing in every field, and knows nothing of what's saved or which site is open. The fields in
// text_fields.stet hear these keys first.
import widgets/shortcuts
import ./job

// Does what the Undo and Redo buttons do. A key never leaves a dialog, so each one calls this too.
pub fn undo_or_redo(key: KeyEvent) {
  match shortcuts.keys_of(key) else return {
    "mod+z" => job.undo_step()
    "mod+shift+z" => job.redo_step()
    else => return
  }

  key.prevent_default()
}
