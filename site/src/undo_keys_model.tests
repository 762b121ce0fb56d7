// Types, undoes and changes site at random, in Chromium, and compares the page with a plain model.
import random
import test_tabs { BrowserTab, css }
import ./page_helpers { open_wired_hotel, saved_desk, saved_number, use_chromium }
import ./rules/desk { Desk }

with test_tabs

// Each field has two things to type. Some lose addresses, and some are refused.
table Field | label: Str                   | chapter: Str      | first: Str     | second: Str {
  site      | "Site name"                  | "Zones"           | "Inn"          | ""
  subnet    | "Subnet for the Office zone" | "Zones"           | "10.0.21.0/24" | "10.0.20.0/23"
  printer   | "Address for the printer"    | "Zones"           | "10.0.20.7"    | "1"
  exception | "What it's for"              | "Services"        | "Rotas"        | "Menus"
  port      | "Port"                       | "Sheet and bench" | "80"           | ""
}

// What the focused field held before she began to type, and what she typed.
data Typing { earlier: Text, typed: Text }

data Model {
  desk: Desk,
  done: List<Desk> = [],
  undone: List<Desk> = [],
  chapter: Text = "Zones",
  focus: Field? = none,
  typing: Typing? = none,
}

// An entry that has ended is one step to undo, if it changed anything.
fn Model.record(edit self, tab: BrowserTab) {
  @typing = none
  if saved_desk(tab) == @desk { return }
  @done.push(replace(edit @desk, saved_desk(tab)))
  @undone = []
}

fn Model.go_to(edit self, tab: BrowserTab, field: Field) {
  if @focus == field { return }
  @leave(tab)
  if @chapter != field.chapter { tab.click(field.chapter) }
  tab.click(field.label)
  (@chapter, @focus) = (field.chapter, field)
}

// Passing through a field changes nothing, so there's only something to record if she has typed.
fn Model.leave(edit self, tab: BrowserTab) {
  tab.click(css("h1"))
  if @typing is not none { @record(tab) }
  @focus = none
}

fn Model.undo(edit self, tab: BrowserTab) {
  is_refused = @focus is some(field) and is_shown_as_refused(tab, field)
  tab.press("ctrl+z")
  if @typing.take() is some(typing) and @focus is some(field) {
    expect tab.value(field.label) == typing.earlier
  } else if is_refused {
    expect tab.count(css(".refused")) == 0
  } else if @done.pop() is some(earlier) {
    @undone.push(replace(edit @desk, earlier))
  }
}

// What Ctrl+Z has just taken back is typed again.
fn Model.undo_and_redo(edit self, tab: BrowserTab) {
  (some(typing), some(field)) = (copy @typing, @focus) else return
  @undo(tab)
  tab.press("ctrl+shift+z")
  expect tab.value(field.label) == typing.typed
  @typing = typing
}

fn Model.redo(edit self, tab: BrowserTab) {
  tab.press("ctrl+shift+z")
  if @undone.pop() is some(later) { @done.push(replace(edit @desk, later)) }
}

fn is_shown_as_refused(tab: BrowserTab, field: Field) -> Bool {
  tab.attribute(field.label, "aria-invalid") == "true"
}

fn Model.check(self, tab: BrowserTab) {
  is_renaming = @focus == Field.site and @typing is not none
  saved = saved_desk(tab)
  expect saved == if is_renaming { Desk { ..@desk, name: saved.name } } else { @desk }
  expect tab.is_enabled("Undo") == not @done.is_empty()
  expect tab.is_enabled("Redo") == not @undone.is_empty()
  if @focus is some(field) { expect tab.is_focused(field.label) }

  var shown: List<(Field, Text)> = [(:site, saved.name)]
  if @chapter == "Zones" {
    shown.push((:subnet, saved_number(tab, :subnet(:shared(:office)))))
    shown.push((:printer, saved_number(tab, :addresses(:printer))))
  }

  for (field, kept) in shown {
    if @focus == field and @typing is some(typing) {
      expect tab.value(field.label) == typing.typed
    } else if not is_shown_as_refused(tab, field) {
      expect tab.value(field.label) == kept
    }
  }
}

type Step = visit | write | enter | leave | undo | undo_and_redo | redo | in_sites | change_site

const steps: List<Step> = Step.all + [Step.write, :write, :write, :undo, :undo, :undo]

test "Ctrl+Z takes back her typing or does what Undo does, and the fields show what's saved" {
  set_time_limit(120s)
  var rng = random.new(each(0..8))
  tab = open_wired_hotel()
  tab.reload()
  tab.click("Zones")
  use_chromium(tab)
  var model = Model { desk: saved_desk(tab) }
  for _ in 0..40 {
    field = Field.all[rng.below(Field.all.size)]
    is_first = rng.below(2) == 0
    match steps[rng.below(steps.size)] {
      :visit => model.go_to(tab, field)
      :write => {
        model.go_to(tab, field)
        typed = if is_first { field.first } else { field.second }
        if tab.value(field.label) == typed { continue }
        model.typing = Typing { earlier: model.typing?.earlier else tab.value(field.label), typed }
        tab.type(field.label, typed)
      }
      // Enter ends only an entry that's saved to the site.
      :enter => if model.focus is some(focused) and focused.chapter == "Zones" {
        tab.press("enter")
        model.record(tab)
      }
      :leave => model.leave(tab)
      :undo => model.undo(tab)
      :undo_and_redo => model.undo_and_redo(tab)
      :redo => {
        model.leave(tab)
        model.go_to(tab, field)
        if not is_shown_as_refused(tab, field) { model.redo(tab) }
      }
      :in_sites => {
        model.leave(tab)
        tab.click("Sites")
        if is_first { model.undo(tab) } else { model.redo(tab) }
        tab.click("Close")
      }
      :change_site => {
        model.leave(tab)
        tab.click("Sites")
        tab.click(
          if is_first { "Open Harbor View Hotel" } else { "Open Harbor View Hotel, as wired" }
        )
        model.record(tab)
        model.chapter = "Separations"
      }
    }

    model.check(tab)
  }
}
