import test_tabs { BrowserTab, css, open_tab, role, wait }
import ./page_helpers {
  ask_to_move_the_recorder, copied_sheet, enter, move, open_sample, open_wired_hotel,
  open_wired_zones, saved_number, saved_site, shown_warnings, use_chromium,
}
import ./rules/devices { Device }
import ./rules/samples

with test_tabs

const clash = "That clashes with the file server (10.0.20.6)."

type Figure = whole_site | refused_move | refused_part | two_routes
type Ending = key(Text) | click(Text)

fn open_zones_beside(figure: Figure) -> BrowserTab {
  tab = open_wired_hotel()
  match figure {
    :whole_site => {
      // This leaves both Undo and Redo on offer, and the first of them stays on this site.
      tab.click("Services")
      for button in ["Fit Shared files", "Fit Nightly backup", "Undo"] { tab.click(button) }
    }
    :refused_move => {
      // This leaves an earlier warning up, with its button.
      move(tab, "the door locks", "Own zone")
      move(tab, "the video recorder", "Guest zone Unavailable: see why")
    }
    :refused_part => tab.click("Trace the route for Guest printing")
    :two_routes => {
      for button in [
        "Services",
        "Fit Cameras at the front desk",
        "Fit Video of forced doors",
        "Separations",
      ] {
        tab.click(button)
      }

      tab.type("Starting from", "Front desk")
      tab.type("Never reach", "Video recorder")
      tab.click("Declare")
    }
  }

  tab.click("Zones")
  tab
}

// What's outside the figure is only tried beside the whole site. The zoom buttons need Chromium,
// which would make each of these runs several times slower.
const zoom_buttons: List<Text> = ["Zoom in", "Zoom out", "Show all"]

fn buttons_on(tab: BrowserTab, figure: Figure) -> List<Text> {
  screen = tab.screen()
  shown = if figure == :whole_site { screen[..] } else { screen.cut_text("Fig. 2").1 else "" }
  labels = shown.split('[').list()[1..].map(rest => Text(rest.cut(']').0.replace(", on", "")))
  expect labels.size >= 6
  labels
    .filter(label => not zoom_buttons.has(label))
    .map(label => if label.starts_with("Next: ") { label } else { Text(label.cut(':').0) })
}

// Types an entry beside each figure, and ends it in each way. The buttons are read off the screen,
// so a new one is tried too.
fn type_and_end(field: Str, text: Str) -> BrowserTab {
  figure = each(Figure.all)
  tab = open_zones_beside(figure)
  var endings = buttons_on(tab, figure).map(button => Ending.click(button))
  if figure == :whole_site {
    endings += [Ending.key("enter"), :key("tab"), :key("shift+tab"), :click(css("h1"))]
    endings += [Ending.click("Site name"), :click("Zone for guests"), :click("Address for guests")]
  }

  ending = each(endings)
  tab.type(field, text)
  match ending {
    :key(key) => tab.press(key)
    :click(target) => tab.click(target)
  }

  tab
}

test "however an entry ends, each address that it loses is still named a minute later" {
  set_time_limit(120s)
  tab = type_and_end("Subnet for the Office zone", "10.0.21.0/24")
  wait(1m)
  notices = shown_warnings(tab).join(" ")
  for (device, host) in [
    (Device.printer, 5),
    (:file_server, 6),
    (:office_pc, 10),
    (:front_desk, 11),
  ] {
    address = "10.0.20.{host}"
    expect saved_number(tab, :addresses(device)) == address or notices.contains("loses {address}.")
  }
}

test "however an entry ends, its refusal is explained for long enough to read" {
  set_time_limit(120s)
  field = "Address for the printer"
  tab = type_and_end(field, "10.0.20.6")
  wait(9s)
  is_under_its_field = tab.texts(css(".refused")) == ["{clash} Nothing has changed."]
    and tab.value(field) == "10.0.20.6"
    and tab.count(role(:dialog)) == 0
  is_in_a_notice =
    tab.texts(css(".toast")).any(text => text.starts_with(field) and text.contains(clash))
  expect is_under_its_field or is_in_a_notice
}

test "a click repeats the refusal of the entry that it ends in one notice, unless it's in a field" {
  set_time_limit(120s)
  tab = open_wired_zones()
  enter(tab, "Address for the office PC", "10.0.20.12")
  (target, notices) = each(
    ("Undo", ["Address for the printer wasn't saved. {clash}"].list()),
    ("Services", ["Address for the printer is unchanged. {clash}"].list()),
    ("Address for guests", List<Text>()),
  )

  tab.type("Address for the printer", "10.0.20.6")
  if each(true, false) { tab.click(target) } else { tab.tap(target) }
  expect tab.texts(css(".toast > span")) == notices
  tab.click(css("h1"))
  expect tab.texts(css(".toast > span")) == notices
}

test "a refusal that a key ended gets a notice when she turns the page, but not if she changes site" {
  tab = open_zones_beside(:refused_part)
  enter(tab, "Address for the printer", "10.0.20.6")
  tab.click(css("h1"))
  expect tab.count(css(".toast")) == 0 and tab.count(css(".refused")) == 1
  if each(true, false) {
    tab.press_in("Next: Sheet and bench", "enter")
    expect tab.texts(css(".toast > span")) == ["Address for the printer is unchanged. {clash}"]
  } else {
    open_sample(tab, "Corner Café")
    expect tab.count(css(".toast")) == 0
  }

  tab.click("Zones")
  expect tab.count(css(".refused")) == 0
}

const archive = "Give up “Footage archive”"
const recorder = "Address for the video recorder"
const held = "That click only ended your entry. Check it, and pick again."

fn pick(tab: BrowserTab, title: Str, is_tap: Bool) {
  if is_tap { tab.tap(title) } else { tab.click(title) }
}

test "a click that also saves an entry never gives an address that the remedy hadn't shown" {
  set_time_limit(120s)
  tab = ask_to_move_the_recorder()
  use_chromium(tab)
  tab.type(recorder, "10.0.40.3")
  expect tab.has_text(archive, "goes from 10.0.40.2 to 10.0.8.2.")
  pick(tab, archive, each(false, true))
  expect tab.value(recorder) == "10.0.40.3" and tab.has_text(archive, "from 10.0.40.3 to 10.0.8.3.")
  expect tab.is_visible("Your entry changed what that does. Check it, and pick it again.")
  wait(1s)
  tab.click(archive)
  expect tab.value(recorder) == "10.0.8.3"
}

test "an entry that doesn't bear on a remedy doesn't hold it up, and it follows another tab's" {
  set_time_limit(120s)
  tab = ask_to_move_the_recorder()
  other = open_tab("/")
  other.click("Zones")
  enter(other, recorder, "10.0.40.4")
  expect tab.has_text(archive, "goes from 10.0.40.4 to 10.0.8.4.")
  tab.type("Address for the printer", "10.0.20.7")
  tab.click(archive)
  expect tab.value(recorder) == "10.0.8.4"
  expect copied_sheet(tab).lines().has("ADDRESS printer = 10.0.20.7")
}

test "a remedy waits for another click if the entry that it saves loses addresses" {
  set_time_limit(120s)
  sample = copied_sheet(open_wired_hotel())
  tab = ask_to_move_the_recorder()
  use_chromium(tab)
  is_tap = each(false, true)
  tab.type("Subnet for the Office zone", "10.0.21.0/24")
  pick(tab, archive, is_tap)
  expect tab.is_visible(held)
  expect not tab.bounding_box(css(".toasts")).overlaps(tab.bounding_box(archive))
  wait(1m)
  expect shown_warnings(tab) == [
    "The printer loses 10.0.20.5. The file server loses 10.0.20.6. The office PC loses 10.0.20.10. The front desk loses 10.0.20.11.",
  ]
  expect saved_site(tab).plan.network == samples.wired_hotel.plan.network
  expect saved_number(tab, :subnet(:shared(:office))) == "10.0.21.0/24"
  expect tab.value(recorder) == "10.0.40.2"
  expect not tab.overflows_horizontally(css("html"))

  pick(tab, archive, is_tap)
  expect tab.value(recorder) == "10.0.8.2"
  for _ in 0..2 { tab.click("Undo") }
  expect copied_sheet(tab) == sample
}

test "“Fit … instead” waits if its entry loses addresses, and a double click is only one click" {
  set_time_limit(120s)
  tab = open_wired_hotel()
  for button in ["Zones", "Trace the route for Guest printing"] { tab.click(button) }
  instead = "Fit “Printing by email” instead"
  tab.type("Subnet for the Payments zone", "")
  tab.double_click(instead)
  expect shown_warnings(tab) == ["The payment terminals lose 10.0.30.2-10.0.30.5."]
  expect saved_site(tab).plan.network == samples.wired_hotel.plan.network
  wait(1s)
  tab.click(instead)
  expect saved_site(tab).plan.network.services.last()?.name == "Printing by email"
}

test "a remedy doesn't wait if she has already ended the entry with a key" {
  set_time_limit(120s)
  tab = ask_to_move_the_recorder()
  tab.type("Subnet for the Office zone", "10.0.21.0/24")
  tab.press(each("enter", "tab"))
  if each(true, false) { tab.click(archive) } else { tab.press_in(archive, "enter") }
  expect tab.value(recorder) == "10.0.8.2"
}

test "a remedy waits for another click if the entry is refused, and that stays in its field" {
  set_time_limit(120s)
  tab = ask_to_move_the_recorder()
  use_chromium(tab)
  is_tap = each(false, true)
  (field, typed, reason) = each(
    ("Address for the printer", "10.0.20.6", clash),
    (
      "Address for the card processor",
      "203.0.113.0/26, 203.0.113.300",
      "“203.0.113.300” isn't valid. An address is four numbers from 0 to 255, with dots between.",
    ),
  )

  saved = tab.value(field)
  tab.type(field, typed)
  pick(tab, archive, is_tap)
  wait(1m)
  expect tab.value(field) == typed
  expect tab.texts(css(".refused")) == ["{reason} Nothing has changed."]
  expect saved_site(tab) == samples.wired_hotel
  expect not tab.overflows_horizontally(css("html"))

  pick(tab, archive, is_tap)
  expect tab.value(recorder) == "10.0.8.2" and tab.value(field) == saved
  expect saved_number(tab, :addresses(:printer)) == "10.0.20.5"
}

test "one click saves an entry that loses nothing, and applies the remedy" {
  set_time_limit(120s)
  tab = ask_to_move_the_recorder()
  use_chromium(tab)
  typed = each("10.0.20.50", "")
  tab.type("Address for the printer", typed)
  pick(tab, archive, each(false, true))
  expect saved_number(tab, :addresses(:printer)) == typed
  expect saved_number(tab, :addresses(:recorder)) == "10.0.8.2"
}

test "a click that's held for a refusal says both why it waits and why the entry was refused" {
  set_time_limit(120s)
  tab = open_zones_beside(:refused_part)
  tab.type("Address for the printer", "10.0.20.6")
  tab.tap("Fit “Printing by email” instead")
  expect tab.texts(css(".toast > span")) == ["Address for the printer wasn't saved. {clash}", held]
}

test "a remedy waits if another tab changes what it says while she's pressing it" {
  set_time_limit(120s)
  tab = open_zones_beside(:refused_part)
  other = open_tab("/")
  other.click("Zones")
  remedy = "Give the printer its own zone"
  tab.hover(remedy)
  tab.pointer_down()
  enter(other, "Address for the printer", "10.0.20.7")
  tab.pointer_up()
  expect tab.is_visible("Your entry changed what that does. Check it, and pick it again.")
  expect tab.has_text(remedy, "The printer loses 10.0.20.7.")
}
