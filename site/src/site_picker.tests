import json
import test_tabs { BrowserTab, css, open_tab }
import ./page_helpers { open_from_file, open_sample }
import ./rules/helpers { link }
import ./rules/network { Network }
import ./rules/plan { Plan }
import ./rules/separations { Separation }

with test_tabs

test "a new site has nothing on it, and blocks everything" {
  tab = open_tab("/")
  open_sample(tab, "New site")
  expect tab.count(css(".nothing")) == 2 and tab.count(css(".ruled-out")) == 0
  tab.click("Sheet and bench")
  expect tab.texts(css(".term")) == ["1", "BLOCK", "any", "any", "any"]
  tab.click("Undo")
  expect tab.value("Site name") == "Harbor View Hotel"
}

test "the inherited hostel's separations are settled one by one" {
  tab = open_tab("/")
  open_sample(tab, "Old Mill Hostel, as inherited")
  tab.click("Resolve: Guests must never reach the payment terminals")
  expect tab.texts(css(".device-name"))
    == ["Guests", "TV screens", "Front desk", "Payment terminals"]
  expect tab.texts(css(".choice small"))[0]
    == "Cuts hop 1 and another route that isn't drawn, then puts the separation in force."
  tab.click("Give guests their own zone and give the file server its own zone")
  expect tab.count(css(".separation.waiting")) == 1
  tab.click("Resolve: The heating engineer must never reach the door locks")
  tab.click("Give the heating its own zone")
  expect tab.count(css(".separation.waiting")) == 0
  tab.click("Services")
  expect tab.count(css(".fitted")) == 12
}

test "a site that's saved to a file can be opened again, and another file changes nothing" {
  tab = open_tab("/")
  tab.click("Declare")
  tab.click("Sites")
  tab.click("Save to a file")
  tab.click("Open Corner Café")
  tab.click("Sites")
  open_from_file(tab, "other.json", "[]")
  expect tab.is_visible("That file isn't a saved site, so nothing has changed.")
  open_from_file(tab, "hotel.json", tab.downloads()[0].body)
  expect tab.value("Site name") == "Harbor View Hotel" and tab.count(css(".separation")) == 4
}

test "the sheet's file always has one name, and a site's file is named after the site" {
  tab = open_tab("/")
  for button in [
    "Sites", "Open Corner Café", "Sheet and bench", "Download", "Sites", "Save to a file",
  ] {
    tab.click(button)
  }

  expect tab.downloads().map(file => file.name) == ["firewall-rules.txt", "Corner Café.json"]
}

// This is just as the page saved it in January 2027.
const old_hostel: Str = embed "rules/old_saves/hostel.json"

test "an old save opens whole, from the browser's storage or from a file" {
  tab = open_tab("/")
  if each(true, false) {
    tab.store(:local, "site", old_hostel, is_heard: false)
    tab.reload()
  } else {
    tab.click("Sites")
    open_from_file(tab, "hostel.json", old_hostel)
  }

  expect tab.value("Site name") == "Old Mill Hostel, as inherited"
  expect tab.count(css(".separation")) == 3
  expect tab.texts(css(".waiting strong")) == [
    "Guests must never reach the payment terminals",
    "The heating engineer must never reach the door locks",
  ]

  // A part that the catalog no longer knew would be listed among her own exceptions.
  tab.click("Services")
  expect tab.count(css(".fitted")) == 12
  expect tab.count(css(".entries:not([aria-label=Exceptions]) .fitted")) == 12
  tab.click("Sheet and bench")
  expect tab.texts(css(".zone-lines li")) == [
    "ZONE guest-zone = guests, tv-screens",
    "ZONE office-zone = file-server, office-pc, front-desk",
    "ZONE payments-zone = till, payment-terminals",
    "ZONE security-zone = cameras, video-recorder",
    "ZONE building-zone = door-locks, heating",
    "ZONE printer-alone = printer",
    "OUTSIDE any-outside = every address off the site",
    "OUTSIDE internet = any-outside except heating-engineer, camera-vendor, card-processor, phone-carrier, booking-system, it-support, cloud-office",
  ]
  expect tab.count(css(".note")) == 1 + 18 + 5 + 1  // Separations, needs, zones and the rest.
}

test "her site can be got back after a look at a sample in another tab" {
  (first, second) = (open_tab("/"), open_tab("/"))
  first.type("Site name", "The Anchor")
  first.click("Declare")
  open_sample(second, "Corner Café")
  first.click("Services")
  first.click("Fit Card payments")
  first.click("Undo")
  expect first.is_disabled("Undo") and second.is_disabled("Undo")
  first.click("Sites")
  expect first.is_visible("The Anchor")
  first.click("Reopen The Anchor")
  expect first.value("Site name") == "The Anchor" and first.count(css(".separation")) == 4
}

test "each site that she worked on is set aside, past a reload, until she reopens or discards it" {
  tab = open_tab("/")
  tab.click("Declare")
  for name in ["Corner Café", "New site"] { open_sample(tab, name) }

  tab.click("Declare")
  open_sample(tab, "Harbor View Hotel")
  tab.reload()
  tab.click("Sites")
  expect tab.texts(css(".set-aside strong")) == ["New site", "Harbor View Hotel"]
  expect tab.texts(css(".set-aside small")) == [
    "Set aside, with 1 separation and 0 services",
    "Set aside, with 4 separations and 10 services",
  ]
  tab.click("Reopen Harbor View Hotel")
  expect tab.count(css(".separation")) == 4
  tab.click("Sites")
  tab.click("Discard New site")
  expect tab.count(css(".set-aside")) == 0
  tab.click("Close")
  tab.click("Undo")
  tab.click("Sites")
  expect tab.texts(css(".set-aside strong")) == ["New site"]

  // One customer's file mustn't carry another's site.
  tab.click("Save to a file")
  expect not tab.downloads()[0].text().contains("New site")
}

test "a file with a misspelled field is refused, and not opened without it" {
  field = each("zones", "services")
  tab = open_tab("/")
  tab.click("Sites")
  open_from_file(tab, "hostel.json", old_hostel.replace(field, field.upper_ascii()))
  expect tab.value("Site name") == "Harbor View Hotel"
  expect tab.is_visible("That file isn't a saved site, so nothing has changed.")
}

// The hostel's file, with the text from `first` up to `next` deleted.
fn hostel_without(first: Str, next: Str) -> Text {
  (before, some(rest)) = old_hostel.cut_text(first) else panic("the file has no such text")
  "{before}{next}{rest.cut_text(next).1 else panic("the file has no such text")}"
}

test "a file that lacks its zones or its services is refused, and the open site is unchanged" {
  (first, next) = each((`"zones"`, `"services"`), (`,"services"`, `},"separations"`))
  text = hostel_without(first, next)
  expect json.parse(text).at("plan").at("network").entries().count() == 1
  tab = open_tab("/")
  tab.click("Sites")
  open_from_file(tab, "hostel.json", text)
  expect tab.value("Site name") == "Harbor View Hotel" and tab.stored(:local, "site") is none
  expect tab.is_visible("That file isn't a saved site, so nothing has changed.")
}

test "a file whose zones and services are empty opens" {
  tab = open_tab("/")
  open_sample(tab, "New site")
  tab.click("Sites")
  tab.click("Save to a file")
  tab.click("Open Corner Café")
  tab.click("Sites")
  open_from_file(tab, "new.json", tab.downloads()[0].body)
  expect tab.value("Site name") == "New site"
}

// Every way to leave out one field, at any depth, or to make it null.
fn without_each_field(whole: json.Node) -> List<json.Tree> fails json.Error {
  var damaged = List<json.Tree>()
  if whole.as_list() is some(items) and items.first() is some(first) {
    damaged = without_each_field(first).map(item => json.Tree.list([item]))
  }

  for field in whole.as_object() else return damaged {
    var changed = whole.tree()
    for replacement in without_each_field(field.value) + [json.Tree.null] {
      _ = changed.put(field.name, replacement)
      damaged.push(changed)
    }

    _ = changed.remove(field.name)
    damaged.push(changed)
  }

  damaged
}

test "a site that lacks any field never opens, from a file or from the browser's storage" {
  set_time_limit(120s)
  wired = Network { services: [link(:guests, :printer)] }.with_device(:till, :office)
  plan = Plan(wired, [Separation { from: :guests, to: :till }])
  whole = json.encode(Site { name: "Inn", plan })
  damaged = without_each_field(json.parse(whole).root()).map(tree => tree.json())
  expect damaged.size == 2 * 14

  source = each("file", "open site", "set aside")
  tab = open_tab("/")
  tab.click("Sites")
  for i, text in damaged + [whole] {
    if source == "file" {
      open_from_file(tab, "{i}.json", text)
    } else if source == "open site" {
      tab.store(:local, "site", text)
    } else {
      tab.store(:local, "site", whole[..whole.size - 1] + `,"set_aside":[` + text + "]}")
    }

    expect (tab.value("Site name"), text)
      == (if text == whole { "Inn" } else { "Harbor View Hotel" }, text)
  }
}

test "of two sites with one name, Discard drops only the one in its row" {
  tab = open_tab("/")
  for (change, next) in [
    ("Remove Key cards", "Harbor View Hotel"),
    ("Fit Shared files", "Corner Café"),
  ] {
    tab.click("Services")
    tab.click(change)
    open_sample(tab, next)
  }

  tab.click("Sites")
  rows = [11, 9].map(count => "Set aside, with 3 separations and {count} services")
  expect tab.texts(css(".set-aside strong")) == ["Harbor View Hotel", "Harbor View Hotel"]
  expect tab.texts(css(".set-aside small")) == rows
  (discarded, kept) = each((1, 0), (0, 1))
  tab.click(css(".set-aside:nth-child({discarded + 1}) button", text: "Discard"))
  expect tab.texts(css(".set-aside small")) == [rows[kept]]
  tab.reload()
  tab.click("Sites")
  expect tab.texts(css(".set-aside small")) == [rows[kept]]
  expect tab.value("Site name") == "Corner Café"
}

// Downloads each unreadable save that "Sites" offers.
fn rescued(tab: BrowserTab) -> List<Text> {
  earlier = tab.downloads().size
  tab.click("Sites")
  for row in 1..=tab.count(css(".unreadable")) {
    tab.click(css(".unreadable:nth-child({row}) button"))
  }

  tab.click("Close")
  tab.downloads()[earlier..].map(file => file.text())
}

test "an unreadable save can be downloaded unchanged, also after a change and a reload" {
  set_time_limit(120s)
  text = each("nonsense", "", " Café ☆\r\n\{\n", old_hostel.replace("zones", "zone"))
  tab = open_tab("/")
  tab.store(:local, "site", text, is_heard: false)
  tab.reload()
  expect rescued(tab) == [text]
  tab.click("Services")
  tab.click("Fit Shared files")
  expect rescued(tab) == [text]
  tab.reload()
  expect rescued(tab) == [text]
}

test "an unreadable save is still offered when there was no room to save over it" {
  tab = open_tab("/")
  tab.store(:local, "site", "nonsense")
  tab.set_storage_full(true)
  tab.click("Declare")
  expect rescued(tab) == ["nonsense"]
}

test "a second unreadable save doesn't hide the first" {
  tab = open_tab("/")
  tab.store(:local, "site", "first")
  tab.click("Declare")
  tab.click("Sites")
  tab.store(:local, "site", "second")
  expect tab.texts(css(".unreadable strong")) == ["Unreadable save", "Unreadable save 2"]
  tab.reload()
  tab.click("Declare")
  expect rescued(tab) == ["first", "second"]
}

test "no unreadable save is offered in a browser with a sound save, or with none" {
  tab = open_tab("/")
  expect rescued(tab).is_empty()
  tab.store(:local, "site", old_hostel)
  expect rescued(tab).is_empty()
  tab.click("Declare")
  tab.reload()
  expect rescued(tab).is_empty()
}
