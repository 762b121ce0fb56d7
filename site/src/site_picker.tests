import test_tabs { css, open_tab }

with test_tabs

test "a new site has nothing on it, and blocks everything" {
  tab = open_tab("/")
  tab.click("Sites")
  tab.click("Open New site")
  expect tab.count(css(".nothing")) == 2 and tab.count(css(".ruled-out")) == 0
  tab.click("Sheet and bench")
  expect tab.texts(css(".term")) == ["1", "BLOCK", "any", "any", "any"]
  tab.click("Undo")
  expect tab.value("Site name") == "Harbor View Hotel"
}

test "the inherited hostel's separations are settled one by one" {
  tab = open_tab("/")
  tab.click("Sites")
  tab.click("Open Old Mill Hostel, as inherited")
  tab.click("Resolve: Guests must never reach the payment terminals")
  expect tab.texts(css(".device-name"))
    == ["Guests", "TV screens", "Front desk", "Payment terminals"]
  expect tab.texts(css(".choice small"))[0]
    == "Cuts hop 1 and another route that isn't drawn, then puts the separation in force."
  tab.click("Give guests their own zone and give the file server its own zone")
  expect tab.count(css(".separation.waiting")) == 1
  tab.click("Resolve: The heating engineer must never reach the door locks")
  tab.click("Give the heating its own zone")
  expect tab.count(css(".separation.waiting")) == 0
  tab.click("Services")
  expect tab.count(css(".fitted")) == 12
}

test "a site that's saved to a file can be opened again, and another file changes nothing" {
  tab = open_tab("/")
  tab.click("Declare")
  tab.click("Sites")
  tab.click("Save to a file")
  tab.add_file("hotel.json", "application/json", tab.downloads()[0].body)
  tab.add_file("other.json", "application/json", "[]".bytes)
  tab.click("Open Corner Café")
  tab.click("Sites")
  tab.type(css("input[type=file]"), "other.json")
  expect tab.is_visible("That file isn't a saved site, so nothing has changed.")
  tab.type(css("input[type=file]"), "hotel.json")
  expect tab.value("Site name") == "Harbor View Hotel" and tab.count(css(".separation")) == 4
}
