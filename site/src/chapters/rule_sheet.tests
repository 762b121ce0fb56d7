import test_tabs { css, open_tab }
import ../rules/samples

with test_tabs

test "a rule that two services share stays until both have gone" {
  tab = open_tab("/")
  tab.click("Sheet and bench")
  expect tab.count(css(".note")) == 24
  expect tab.texts(css(".term"))[13 * 5..14 * 5]
    == ["14", "ALLOW", "payment-terminals", "card-processor", "tcp/443"]
  expect tab.texts(css(".note"))[13] == "For “Card payments” and “Charge from the front desk”."
  tab.click("Services")
  tab.click("Remove Card payments")
  expect tab.is_visible("Shared rules stay for Charge from the front desk.")
  tab.click("Sheet and bench")
  expect tab.count(css(".note")) == 24 and tab.texts(css(".term")).has("card-processor")
  tab.click("Services")
  tab.click("Remove Charge from the front desk")
  tab.click("Sheet and bench")
  expect tab.count(css(".note")) == 22 and not tab.texts(css(".term")).has("card-processor")
}

test "the sheet can be copied and downloaded" {
  tab = open_tab("/")
  tab.click("Sheet and bench")
  tab.click("Copy")
  expect tab.copied() == sheet_text("Harbor View Hotel", samples.hotel.plan)
  tab.click("Download")
  expect tab.downloads()[0].text() == sheet_text("Harbor View Hotel", samples.hotel.plan)
}
