// Every text field is one of these views. Each takes back its own typing, in place of the browser's
// undo, and leaves Ctrl+Z to undo_keys.stet when it has none.
import browser
import widgets/shortcuts
import ./job
import ./rules/sites { Site }

// What a field held before she began to type in it, and what it held after her last key.
pub data Typing { earlier: Text, typed: Text }

// It keeps the keys from the page while there's typing to take back or to bring back.
pub view TextField(text: Str, has_typing: Bool, on.type: Text, on.take_back, ...input) {
  var taken_back: Text? = none

  // Text only comes back in the site that it was typed for, which another tab may have changed.
  var typed_for: Site? = none

  fn is_for_open_site() -> Bool { @typed_for == job.current }

  fn take_back() {
    on.take_back()

    // The name may have changed with her own typing, and that doesn't make it another site.
    if edit @typed_for is some(site) { site.name = job.current.name }
    if is_for_open_site() { @taken_back = text }
  }

  fn hear(key: KeyEvent) {
    match shortcuts.keys_of(key) else return {
      "mod+z" if has_typing => take_back()
      "mod+shift+z" | "mod+y" if @taken_back is some(taken) and is_for_open_site() => {
        on.type(taken)
        @taken_back = none
      }
      "mod+shift+z" if has_typing => {}
      else => return
    }

    key.prevent_default()
    key.stop_propagation()
  }

  // The browser's menus have an Undo too, which may be aimed at a field that she has left.
  fn hear_menu(handle: EventHandle) {
    request = browser.event_of(handle)?.as<InputEvent>() else return
    if request.input_type != "historyUndo" { return }
    request.prevent_default()
    if has_typing and request.target?.as<Element>() == document.active_element { take_back() }
  }

  <input
    value={text}
    on.input={
      @taken_back = none
      @typed_for = job.current
      on.type(value)
    }
    on.keydown={hear(event)}
    on.beforeinput={hear_menu(event.handle)}
    on.blur={@taken_back = none}
    ...
  />
}

// A text field that's tied to a var, and isn't part of the site.
pub view TiedField(edit text: Text, ...TextField) {
  var latest: Typing? = none

  // Her typing is over once the page has changed the text, as by clearing a form.
  live earlier: Text? = if @latest is some(typing) and typing.typed == @text {
    typing.earlier
  } else {
    none
  }

  <TextField
    text={@text}
    has_typing={@earlier is not none}
    on.type={
      @latest = Typing { earlier: @earlier else @text, typed: value }
      @text = value
    }
    on.take_back={if @latest.take() is some(typing) { @text = typing.earlier }}
    on.blur={@latest = none}
    ...
  />
}
