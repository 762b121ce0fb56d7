import test_tabs { BrowserTab, css, open_tab }
import ../page_helpers { open_sample, use_chromium }

with test_tabs

test "a separation that nothing breaks takes effect at once, and can't be declared twice" {
  tab = open_tab("/")
  expect tab.texts(css("#outlook")) == ["No route exists today, so it takes effect at once."]
  tab.click("Declare")
  expect tab.texts(css(".separation strong")) == [
    "Guests must never reach the payment terminals",
    "The camera vendor must never reach the door locks",
    "The internet must never reach the cameras",
    "Guests must never reach the office PC",
  ]
  expect tab.texts(css(".separation small")).all(state => state == "In force")
  expect tab.is_disabled("Declare")
}

test "a separation that's on the list can't be declared again, but its reverse can" {
  tab = open_tab("/")
  tab.type("Starting from", "Guests")
  tab.type("Never reach", "Payment terminals")
  expect tab.texts(css("#outlook")) == ["That one is on the list."] and tab.is_disabled("Declare")
  tab.type("Starting from", "Payment terminals")
  tab.type("Never reach", "Guests")
  expect tab.texts(css("#outlook")) == ["No route exists today, so it takes effect at once."]
  expect tab.is_enabled("Declare")
}

test "a device can't be kept apart from itself" {
  tab = open_tab("/")
  tab.type("Never reach", "Guests")
  expect tab.is_visible("Choose two different devices.") and tab.is_disabled("Declare")
}

test "a separation that a route breaks waits, and can be withdrawn" {
  tab = open_tab("/")
  tab.type("Starting from", "Cameras")
  expect tab.has_text(css("#outlook"), "A route exists today")
  tab.click("Declare")
  expect tab.texts(css(".separation.waiting strong"))
    == ["The cameras must never reach the office PC"]
  expect tab.count(css(".reminder")) == 1
  tab.click("Withdraw: The cameras must never reach the office PC")
  expect tab.count(css(".separation")) == 3 and tab.count(css(".separation.waiting")) == 0
}

test "a double click withdraws one separation, and not the one that takes its place" {
  tab = open_tab("/")
  first = "Withdraw: Guests must never reach the payment terminals"

  // In a real browser, the rows shift under the pointer.
  use_chromium(tab)
  tab.double_click(first)
  expect tab.count(css(".separation")) == 2
}

fn expect_in_force_with(tab: BrowserTab, title: Str, sentence: Str) {
  tab.click("Separations")
  expect tab.texts(css(".separation:has(.caveat) :is(strong, small)"))
    == [title, "In force", sentence]
  tab.click("Sheet and bench")
  expect tab.texts(css(".note")).has("{title}. {sentence}")
  tab.click("Download")
  expect tab.downloads().last() is some(file) and file.text().contains("# {title}. {sentence}\n")
}

test "a separation from the internet names each party that still gets through" {
  title = "The internet must never reach the cameras"
  tab = open_tab("/")
  expect tab.count(css(".caveat")) == 0
  tab.click("Sheet and bench")
  expect tab.texts(css(".note")).has("{title}.")
  open_sample(tab, "Old Mill Hostel, as inherited")
  expect_in_force_with(tab, title, "But the camera vendor can still reach the cameras.")
  tab.click("Services")
  tab.click("Fit Video of forced doors")
  expect_in_force_with(
    tab,
    title,
    "But the heating engineer and the camera vendor can still reach the cameras.",
  )
}

test "a separation to the internet names the party that's still reached, and the bench allows it" {
  tab = open_tab("/")
  tab.type("Starting from", "Payment terminals")
  tab.type("Never reach", "Internet")
  tab.click("Declare")
  expect_in_force_with(
    tab,
    "The payment terminals must never reach the internet",
    "But the payment terminals can still reach the card processor.",
  )
  tab.type("From", "Payment terminals")
  tab.type("To", "Card processor")
  tab.type("Port", "443")
  expect tab.texts(css(".stamp")) == ["Allowed"]
}

test "a waiting separation to the internet names no party, until the notice that it's in force" {
  tab = open_tab("/")
  tab.type("Starting from", "Printer")
  tab.type("Never reach", "Internet")
  tab.click("Declare")
  expect tab.count(css(".waiting")) == 1 and tab.count(css(".caveat")) == 0
  tab.click("Give up “Office internet”")
  expect tab.has_text(
    css("[data-kind=info]"),
    "Now in force: The printer must never reach the internet. But the printer can still reach the card processor and the booking system.",
  )
}
