// A click or a tap first ends the entry that she was typing, and only then does its own work. That
// can take away what the page said about the entry, before she has seen it.

// Whether an entry has lost a number since the pointer last went down.
var has_lost = false

pub fn begin() { @has_lost = false }

pub fn note_loss() { @has_lost = true }

// A key's click has a count of 0. It ends no entry, since the focus had already left the field.
pub fn has_bad_news(click: PointerEvent) -> Bool { click.click_count > 0 and @has_lost }
