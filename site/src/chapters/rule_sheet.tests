import test_tabs { BrowserTab, css, open_tab }
import ../page_helpers { open_plan }
import ../rules/catalog
import ../rules/helpers { Builder, entered, given, subnet_for }
import ../rules/network { Network, Service, udp }
import ../rules/plan { Plan }
import ../rules/samples
import ../sheet_reader { Reader }

with test_tabs

test "a rule that two services share stays until both have gone" {
  tab = open_tab("/")
  tab.click("Sheet and bench")
  expect tab.count(css(".note")) == 24
  expect tab.texts(css(".term"))[13 * 5..14 * 5]
    == ["14", "ALLOW", "payment-terminals", "card-processor", "tcp/443"]
  expect tab.texts(css(".note"))[13] == "For “Card payments” and “Charge from the front desk”."
  tab.click("Services")
  tab.click("Remove Card payments")
  expect tab.is_visible("Shared rules stay for Charge from the front desk.")
  tab.click("Sheet and bench")
  expect tab.count(css(".note")) == 24 and tab.texts(css(".term")).has("card-processor")
  tab.click("Services")
  tab.click("Remove Charge from the front desk")
  tab.click("Sheet and bench")
  expect tab.count(css(".note")) == 22 and not tab.texts(css(".term")).has("card-processor")
}

test "the sheet can be copied and downloaded" {
  tab = open_tab("/")
  tab.click("Sheet and bench")
  tab.click("Copy")
  expect tab.copied() == sheet_text("Harbor View Hotel", samples.hotel.plan)
  tab.click("Download")
  expect tab.downloads()[0].text() == sheet_text("Harbor View Hotel", samples.hotel.plan)
}

// Copies out what can be seen of the sheet, in the text file's layout.
fn transcript(tab: BrowserTab) -> List<Text> {
  titles =
    tab.texts(css("#figure h2")).map(title => title.replace("Rule sheet", "Firewall rules for"))
  heading = titles + tab.texts(css("#figure .muted")) + tab.texts(css("#figure .alert"))
  var lines = heading.map(line => "# {line}") + tab.texts(css(".zone-lines li"))
  for cells in tab.texts(css("tbody :is(th, td)")).chunks(6) {
    [number, verdict, from, to, traffic, note] = cells else panic("a cell is missing")
    lines.push("{number.pad_start(2, fill: '0')} {verdict} {from} -> {to} {traffic} # {note}")
  }

  lines
}

fn without_padding(text: Str) -> List<Text> {
  text.lines().filter(line => not line.is_blank()).map(line => line.words().list().join(" "))
}

test "the screen has every line of the file, and the bench agrees with the screen" {
  set_time_limit(240s)
  seed = each(0..11)
  var builder = Builder(seed)
  plan = if seed < 8 { builder.plan() } else { builder.numbered_plan() }
  tab = open_plan(plan, chapter: "Sheet and bench")
  tab.click("Download")
  seen = transcript(tab)
  expect seen == without_padding(tab.downloads()[0].text())

  (reader, notes) = (Reader(seen), tab.texts(css(".note")))
  needs = plan.network.services.flat_map(service => service.needs)
  for attempt in needs[max(0, needs.size - 3)..] + List.filled_by(4, _ => builder.connection()) {
    tab.type("From", attempt.from.label)
    tab.type("To", attempt.to.label)
    tab.type("Protocol", attempt.protocol.name)
    tab.type("Port", "{attempt.port}")
    (number, is_allowed) = reader.follow(attempt) else panic("no rule on the screen matches")
    expect tab.texts(css(".stamp")) == [if is_allowed { "Allowed" } else { "Blocked" }]
    expect tab.texts(css(".marked")) == ["{number}"]
    expect tab.texts(css("#deciding-rule")) == ["Rule {number}. {notes[number - 1]}"]
  }
}

// This has every zone and part, separations that wait, and the widest row that she could type.
fn longest_sheet() -> Plan {
  hostel = samples.hostel.plan
  widest = Service { name: "W".repeat(40), needs: [udp(:heating_engineer, :terminals, 65535)] }
  full = Network { ..hostel.network, services: catalog.parts.map(part => part.service) + [widest] }
  Plan(full.with_device(:tablets, :staff), hostel.separations())
}

// Numbers add longer lines above the rules, and a rule with the longest name at both ends.
fn longest_numbered_sheet() -> Plan {
  var plan = longest_sheet()
  expect plan.apply([:move(:terminals, :own)])
  subnet = subnet_for(:own(:terminals), "192.168.100.100/30")
  ranges = List.filled_by(9, i => "203.10{i}.100.100-203.10{i}.100.200")
  entered(plan, [subnet, given(:card_processor, ranges.join(","))])
}

test "on paper the sheet is whole, with nothing cut off and no controls" {
  set_time_limit(120s)
  plan = if each(false, true) { longest_numbered_sheet() } else { longest_sheet() }
  tab = open_plan(plan, chapter: "Sheet and bench")
  tab.click("Copy")
  expect tab.is_visible("The rule sheet is copied.")

  // These are the widths of A4 inside its margins, upright and on its side.
  width = each(680, 1030)
  tab.resize(width, 700)
  tab.set_printing(true)
  expect transcript(tab) == without_padding(sheet_text("Inn", plan))
  expect tab.texts(css("button, input, select")).is_empty()
  expect not tab.is_visible("The rule sheet is copied.")

  // Paper can't be scrolled, so every box around the table has to hold all of it.
  around = css(":has(table)")
  last_row = tab.bounding_box(css("tbody tr:last-child"))
  expect not tab.overflows_horizontally(around) and last_row.x + last_row.width <= F64(width)
  for box in tab.bounding_boxes(around) {
    expect box.y + box.height >= last_row.y + last_row.height
  }
}

test "on paper, a separation names the party that still gets through" {
  tab = open_plan(samples.hostel.plan, chapter: "Sheet and bench")
  tab.set_printing(true)
  expect tab.texts(css(".note"))[0]
    == "The internet must never reach the cameras. But the camera vendor can still reach the cameras."
}
