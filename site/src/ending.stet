// All that happens when an entry in a number's field ends.
//
// A click or a tap first ends the entry, and only then does its own work. That work can take away
// what the page said about the entry before she has seen it. So a choice may wait for another
// click, and a refusal may be repeated in a notice.
import widgets/shortcuts
import widgets/toasts
import ./edits
import ./job
import ./manual
import ./rules/numbers { Slot, number_in }
import ./rules/plan { Plan }
import ./text_fields { TextField }
import ./wording { lan_noun, written }

data Refused {
  slot: Slot,
  typed: Text,
  reason: Text,
  about: Plan,
  // It stays in its field for her to mend. A click that drops it from there can still report it.
  is_in_field: Bool = true,
  is_hidden_by_click: Bool = false,
}

// The last entry, if it was refused.
var refused: Refused? = none

// Whether the entry that has ended since the pointer last went down was refused or lost a number.
var has_bad_news = false

// ---- The press ----

// The page calls this whenever the pointer goes down, which is before any entry ends.
pub fn begin_press() { @has_bad_news = false }

// The page calls this after every click, which may have covered a refused entry, scrolled away from
// it or undone a step. One in another number's field does none of those.
pub fn finish_press(click: PointerEvent) {
  if brought_bad_news(click) and not is_in_number_field() and edit @refused is some(entry) {
    entry.is_hidden_by_click = true
  }
}

// A key's click has a count of 0. It ends no entry, since the focus had already left the field.
fn brought_bad_news(click: PointerEvent) -> Bool { click.click_count > 0 and @has_bad_news }

// ---- The entry ----

// Nothing is saved as she types, since half of a subnet could cost its devices their addresses.
pub view NumberField(slot: Slot, label: Str, hint: Str) {
  var typed: Text? = none
  live kept = number_in(job.plan.numbers, slot).map(written) else ""
  live refusal: Refused? = if @refused is some(entry) and entry.is_in_field and entry.slot == slot {
    entry
  } else {
    none
  }

  fn submit() {
    if @typed.take() is some(text) { end_entry(slot, text) }
  }

  fn hear(key: KeyEvent) {
    match shortcuts.keys_of(key) else return {
      "enter" => submit()
      "escape" => {
        @typed = none
        drop_refused_entry()
      }
      else => return
    }

    key.prevent_default()
  }

  <label>
    <span>{label}</span>
    <TextField
      class="number-field"
      aria-label={slot_title(slot)}
      aria-invalid={@refusal is not none}
      autocomplete="off"
      spellcheck="false"
      placeholder={hint}
      text={@typed else @refusal?.typed else @kept}
      has_typing={@typed is not none or @refusal is not none}
      on.type={@typed = value}
      on.take_back={if @typed.take() is none { drop_refused_entry() }}
      on.keydown={hear(event)}
      on.blur={if not is_in_number_field() { submit() }}
    />
  </label>
  if @refusal is some(entry) {
    <p class="refused" role="alert">"{entry.reason} Nothing has changed."</p>
  }
}

// During a blur no field has the focus, unless she has only gone to another window, where she may
// be looking its number up.
fn is_in_number_field() -> Bool {
  Window.find(".number-field", "").any(((_, has_focus)) => has_focus)
}

fn end_entry(slot: Slot, typed: Str) {
  saved = edits.enter(slot, typed) catch e {
    @refused = Refused { slot, typed, reason: e.reason, about: job.plan }
    @has_bad_news = true
    return
  }

  @refused = none
  @has_bad_news = saved == :with_losses
}

fn slot_title(slot: Slot) -> Text {
  match slot {
    :vlan(lan) => "VLAN for {lan_noun(lan)}"
    :subnet(lan) => "Subnet for {lan_noun(lan)}"
    :addresses(device) => "Address for {device.noun}"
  }
}

// ---- A refusal ----

fn drop_refused_entry() {
  if edit @refused is some(entry) { entry.is_in_field = false }
}

// After any other change, its reason might no longer be true.
task drop_stale_refusal {
  run while @refused is some(entry) and entry.is_in_field and entry.about != job.plan

  drop_refused_entry()
}

live is_page_turned = manual.chapter != :zones

// A refusal gets a notice once she may no longer see it under its field.
task report_hidden_refusal {
  run while @refused is some(entry)
    and (entry.is_hidden_by_click or (entry.is_in_field and @is_page_turned))

  hidden = @refused.take() else return
  state = if @is_page_turned { "is unchanged" } else { "wasn't saved" }
  toasts.show("{slot_title(hidden.slot)} {state}. {hidden.reason}", kind: :error, duration: 10s)
  if not @is_page_turned { @refused = Refused { ..hidden, is_hidden_by_click: false } }
}

// ---- A choice ----

// A button that waits for another click if its press has shown her something new. `warning` is the
// part of its words that an entry can change.
pub view CarefulButton(warning: Str, children: view(), on.choose, ...button) {
  var warning_at_press: Text? = none

  fn hear(click: PointerEvent) {
    // The second half of a double click is ignored, since another choice may be under it by then.
    if click.click_count > 1 { return }
    is_reworded = @warning_at_press.take() is some(seen) and seen != warning
    match reason_to_wait(is_reworded, brought_bad_news(click)) {
      some(reason) => toasts.show(reason, duration: 7s)
      none => on.choose()
    }
  }

  <button
    aria-description={warning}
    on.pointerdown={@warning_at_press = warning}
    on.blur={@warning_at_press = none}
    on.click={hear(event)}
    ...
  >
    children()
  </button>
}

table reason_to_wait(is_reworded: Bool, is_bad_news: Bool) -> Str? {
  true  | _     => "Your entry changed what that does. Check it, and pick it again."
  false | true  => "That click only ended your entry. Check it, and pick again."
  false | false => none
}
