// Tries each way of ending an entry. The buttons are read off the screen, so a new one is tried
// too.
import test_tabs { BrowserTab, css, open_tab, role, wait }
import ./page_helpers { enter, move, open_sample, open_wired_hotel, saved_number, shown_warnings }
import ./rules/devices { Device }

with test_tabs

type Figure = whole_site | refused_move | refused_part | two_routes
type Ending = key(Text) | click(Text)

fn open_zones_beside(figure: Figure) -> BrowserTab {
  tab = open_wired_hotel()
  match figure {
    :whole_site => {
      // This leaves both Undo and Redo on offer, and the first of them stays on this site.
      tab.click("Services")
      for button in ["Fit Shared files", "Fit Nightly backup", "Undo"] { tab.click(button) }
    }
    :refused_move => {
      // This leaves an earlier warning up, with its button.
      move(tab, "the door locks", "Own zone")
      move(tab, "the video recorder", "Guest zone Unavailable: see why")
    }
    :refused_part => tab.click("Trace the route for Guest printing")
    :two_routes => {
      for button in [
        "Services",
        "Fit Cameras at the front desk",
        "Fit Video of forced doors",
        "Separations",
      ] {
        tab.click(button)
      }

      tab.type("Starting from", "Front desk")
      tab.type("Never reach", "Video recorder")
      tab.click("Declare")
    }
  }

  tab.click("Zones")
  tab
}

// What's outside the figure is only tried beside the whole site. The zoom buttons need Chromium,
// which would make each of these runs several times slower.
const zoom_buttons: List<Text> = ["Zoom in", "Zoom out", "Show all"]

fn buttons_on(tab: BrowserTab, figure: Figure) -> List<Text> {
  screen = tab.screen()
  shown = if figure == :whole_site { screen[..] } else { screen.cut_text("Fig. 2").1 else "" }
  labels = shown.split('[').list()[1..].map(rest => Text(rest.cut(']').0.replace(", on", "")))
  expect labels.size >= 6
  labels
    .filter(label => not zoom_buttons.has(label))
    .map(label => if label.starts_with("Next: ") { label } else { Text(label.cut(':').0) })
}

// Types an entry beside each figure, and ends it in each way.
fn type_and_end(field: Str, text: Str) -> BrowserTab {
  figure = each(Figure.all)
  tab = open_zones_beside(figure)
  var endings = buttons_on(tab, figure).map(button => Ending.click(button))
  if figure == :whole_site {
    endings += [Ending.key("enter"), :key("tab"), :key("shift+tab"), :click(css("h1"))]
    endings += [Ending.click("Site name"), :click("Zone for guests"), :click("Address for guests")]
  }

  ending = each(endings)
  tab.type(field, text)
  match ending {
    :key(key) => tab.press(key)
    :click(target) => tab.click(target)
  }

  tab
}

test "however an entry ends, each address that it loses is still named a minute later" {
  set_time_limit(120s)
  tab = type_and_end("Subnet for the Office zone", "10.0.21.0/24")
  wait(1m)
  notices = shown_warnings(tab).join(" ")
  for (device, host) in [
    (Device.printer, 5),
    (:file_server, 6),
    (:office_pc, 10),
    (:front_desk, 11),
  ] {
    address = "10.0.20.{host}"
    expect saved_number(tab, :addresses(device)) == address or notices.contains("loses {address}.")
  }
}

test "however an entry ends, its refusal is explained for long enough to read" {
  set_time_limit(120s)
  (field, reason) = ("Address for the printer", "That clashes with the file server (10.0.20.6).")
  tab = type_and_end(field, "10.0.20.6")
  wait(9s)
  is_under_its_field = tab.texts(css(".refused")) == ["{reason} Nothing has changed."]
    and tab.value(field) == "10.0.20.6"
    and tab.count(role(:dialog)) == 0
  is_in_a_notice =
    tab.texts(css(".toast")).any(text => text.starts_with(field) and text.contains(reason))
  expect is_under_its_field or is_in_a_notice
}

const clash = "That clashes with the file server (10.0.20.6)."

test "a refusal that a key ended gets a notice when she turns the page, but not if she changes site" {
  tab = open_zones_beside(:refused_part)
  enter(tab, "Address for the printer", "10.0.20.6")
  tab.click(css("h1"))
  expect tab.count(css(".toast")) == 0 and tab.count(css(".refused")) == 1
  if each(true, false) {
    tab.press_in("Next: Sheet and bench", "enter")
    expect tab.texts(css(".toast > span")) == ["Address for the printer is unchanged. {clash}"]
  } else {
    open_sample(tab, "Corner Café")
    expect tab.count(css(".toast")) == 0
  }

  tab.click("Zones")
  expect tab.count(css(".refused")) == 0
}

test "a click that's held for a refusal says both why it waits and why the entry was refused" {
  set_time_limit(120s)
  tab = open_zones_beside(:refused_part)
  tab.type("Address for the printer", "10.0.20.6")
  tab.tap("Fit “Printing by email” instead")
  expect tab.texts(css(".toast > span")) == [
    "Address for the printer wasn't saved. {clash}",
    "That click only ended your entry. Check it, and pick again.",
  ]
}

test "a remedy waits if another tab changes what it says while she's pressing it" {
  set_time_limit(120s)
  tab = open_zones_beside(:refused_part)
  other = open_tab("/")
  other.click("Zones")
  remedy = "Give the printer its own zone"
  tab.hover(remedy)
  tab.pointer_down()
  enter(other, "Address for the printer", "10.0.20.7")
  tab.pointer_up()
  expect tab.is_visible("Your entry changed what that does. Check it, and pick it again.")
  expect tab.has_text(remedy, "The printer loses 10.0.20.7.")
}
