import test_tabs { css, open_tab }
import ./page_helpers { saved_site }

with test_tabs

test "a site outlasts a reload, with its waiting separation still waiting" {
  tab = open_tab("/")
  tab.type("Site name", "The Anchor")
  tab.type("Starting from", "Cameras")
  tab.click("Declare")
  tab.reload()
  expect tab.value("Site name") == "The Anchor"
  expect tab.count(css(".separation")) == 4 and tab.count(css(".separation.waiting")) == 1
  tab.click("Sheet and bench")
  expect tab.texts(css(".alert")) == [
    "NOT IN FORCE: The cameras must never reach the office PC. These rules still leave a route open.",
  ]
}

test "a name that's typed outlasts a reload, even if she never leaves the field" {
  tab = open_tab("/")
  tab.type("Site name", "The Anchor")
  tab.reload()
  expect tab.value("Site name") == "The Anchor"
}

test "at every keystroke, the sheet and the save have the name, and it's all one step to undo" {
  set_time_limit(120s)
  tab = open_tab("/")
  tab.click("Sheet and bench")
  var name = "Harbor View Hotel"
  for _ in 0..2 {
    typed = each("T", "The ", "", "Harbor View Hotel")
    tab.type("Site name", typed)
    name = if typed.is_empty() { "Harbor View Hotel" } else { typed.trim() }
    expect tab.value("Site name") == typed
    expect saved_site(tab).name == name
    expect tab.texts(css("#figure h2")) == ["Rule sheet {name}"]
  }

  if each(true, false) { tab.press("enter") } else { tab.click("Services") }
  expect tab.value("Site name") == name
  if name != "Harbor View Hotel" { tab.click("Undo") }
  expect tab.value("Site name") == "Harbor View Hotel" and tab.is_disabled("Undo")
}

test "a blank name is refused" {
  tab = open_tab("/")
  tab.type("Site name", "  ")
  tab.click("Services")
  expect tab.value("Site name") == "Harbor View Hotel"
}

test "a remedy is one step to undo, and a refusal is none" {
  tab = open_tab("/")
  tab.click("Services")
  tab.click("Why not? Guest printing")
  expect tab.is_disabled("Undo")
  tab.click("Give the printer its own zone")
  tab.press("ctrl+z")
  expect tab.is_visible("Why not? Guest printing") and tab.count(css(".plate.tint-own")) == 0
  tab.click("Redo")
  expect tab.is_visible("Remove Guest printing") and tab.count(css(".plate.tint-own")) == 1
}

test "two tabs can't each fit half of a forbidden route" {
  (first, second) = (open_tab("/"), open_tab("/"))
  first.click("Services")
  second.click("Services")
  first.click("Remove Footage archive")
  second.click("Fit Camera vendor login")
  expect first.is_visible("Why not? Footage archive") and first.is_disabled("Undo")
}

test "a save that can't be read is reported" {
  tab = open_tab("/")
  tab.store(:local, "site", "nonsense")
  tab.reload()
  expect tab.is_visible("The saved site couldn't be read, so this is the sample hotel.")
}
