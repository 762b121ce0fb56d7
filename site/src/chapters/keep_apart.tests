import test_tabs { css, open_tab }

with test_tabs

test "a separation that nothing breaks takes effect at once, and can't be declared twice" {
  tab = open_tab("/")
  expect tab.texts(css("#outlook")) == ["No route exists today, so it takes effect at once."]
  tab.click("Declare")
  expect tab.texts(css(".separation strong")) == [
    "Guests must never reach the payment terminals",
    "The camera vendor must never reach the door locks",
    "The internet must never reach the cameras",
    "Guests must never reach the office PC",
  ]
  expect tab.texts(css(".separation small")).all(state => state == "In force")
  expect tab.is_disabled("Declare")
}

test "a device can't be kept apart from itself" {
  tab = open_tab("/")
  tab.type("Never reach", "Guests")
  expect tab.is_visible("Choose two different devices.") and tab.is_disabled("Declare")
}

test "a separation that a route breaks waits, and can be withdrawn" {
  tab = open_tab("/")
  tab.type("Starting from", "Cameras")
  expect tab.has_text(css("#outlook"), "A route exists today")
  tab.click("Declare")
  expect tab.texts(css(".separation.waiting strong"))
    == ["The cameras must never reach the office PC"]
  expect tab.count(css(".reminder")) == 1
  tab.click("Withdraw: The cameras must never reach the office PC")
  expect tab.count(css(".separation")) == 3 and tab.count(css(".separation.waiting")) == 0
}

test "a double click withdraws one separation, and not the one that takes its place" {
  tab = open_tab("/")
  first = "Withdraw: Guests must never reach the payment terminals"

  // Asking for a box moves the test to a real browser, where the rows shift under the pointer.
  _ = tab.bounding_box(first)
  tab.double_click(first)
  expect tab.count(css(".separation")) == 2
}
