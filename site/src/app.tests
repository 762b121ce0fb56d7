import test_tabs { css, open_tab }

test "the hotel is drawn with its devices, its zones and a wire for each pair that's joined"
    with test_tabs {
  tab = open_tab("/")
  expect tab.count(css(".illustration")) == 14
  expect tab.count(css(".plate")) == 6
  expect tab.count(css(".wire")) == 11
  expect tab.texts(css(".legend li"))
    == ["Outside", "Guest zone", "Office zone", "Payments zone", "Security zone", "Building zone"]
}

test "the chapters lead on from one another, and each fits a phone" with test_tabs {
  set_time_limit(120s)
  tab = open_tab("/")
  tab.resize(390, 800)
  tab.click("Trace the route for Guest printing")
  for title in ["Services", "Zones", "Sheet and bench"] {
    expect not tab.overflows_horizontally(css("html"))
    tab.click("Next: {title}")
  }

  expect tab.is_visible("Try it on the bench") and not tab.overflows_horizontally(css("html"))
}
