// Ctrl+Z and Ctrl+Shift+Z. The browser's own undo is never left to act, since it goes back through
// the typing in every field, and knows nothing of what's saved or which site is open.
import browser
import widgets/shortcuts
import ./job
import ./rules/plan { Plan }
import ./rules/sites { Site }

// Does what the Undo and Redo buttons do. A key never leaves a dialog, so each one calls this too.
pub fn undo_or_redo(key: KeyEvent) {
  match shortcuts.keys_of(key) else return {
    "mod+z" => job.undo_step()
    "mod+shift+z" => job.redo_step()
    else => return
  }

  key.prevent_default()
}

// What Ctrl+Z took from a field. It only comes back in the site that it was typed for.
data TakenBack { text: Text, site: Site }

// Every text field is one of these. It keeps the keys from the page while there's typing to take
// back or to bring back.
pub view TextField(text: Str, has_typing: Bool, on.type: Text, on.take_back, ...input) {
  var taken_back: TakenBack? = none

  // Another tab may have changed site since her last key.
  var typed_for: Plan? = none

  fn take_back() {
    on.take_back()
    if @typed_for == job.plan { @taken_back = TakenBack { text, site: job.current } }
  }

  fn hear(key: KeyEvent) {
    match shortcuts.keys_of(key) else return {
      "mod+z" if has_typing => take_back()
      "mod+shift+z" | "mod+y" if @taken_back is some(taken) and taken.site == job.current => {
        on.type(taken.text)
        @taken_back = none
      }
      "mod+shift+z" if has_typing => {}
      else => return
    }

    key.prevent_default()
    key.stop_propagation()
  }

  // The browser's menus have an Undo too, which may be aimed at a field that she has left.
  fn hear_menu(handle: EventHandle) {
    request = browser.event_of(handle)?.as<InputEvent>() else return
    if request.input_type != "historyUndo" { return }
    request.prevent_default()
    if has_typing and request.target?.as<Element>() == document.active_element { take_back() }
  }

  <input
    value={text}
    on.input={
      @taken_back = none
      @typed_for = job.plan
      on.type(value)
    }
    on.keydown={hear(event)}
    on.beforeinput={hear_menu(event.handle)}
    on.blur={@taken_back = none}
    ...
  />
}

// What a field held before she began to type in it, and what it held after her last key.
data Typing { earlier: Text, typed: Text }

// A text field that's tied to a var, and isn't part of the site.
pub view TiedField(edit text: Text, ...TextField) {
  var latest: Typing? = none

  // Her typing is over once the page has changed the text, as by clearing a form.
  live earlier: Text? = if @latest is some(typing) and typing.typed == @text {
    typing.earlier
  } else {
    none
  }

  <TextField
    text={@text}
    has_typing={@earlier is not none}
    on.type={
      @latest = Typing { earlier: @earlier else @text, typed: value }
      @text = value
    }
    on.take_back={if @latest.take() is some(typing) { @text = typing.earlier }}
    on.blur={@latest = none}
    ...
  />
}
