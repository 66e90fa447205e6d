import test_tabs { open_tab }

with test_tabs

test "a frost date that's typed just before a click on the map is kept" {
  tab = open_tab("/")
  tab.type("First autumn frost", "2027-09-20")
  tab.click("Kale planted Jun 14")
  tab.click("Close")
  expect tab.value("First autumn frost") == "2027-09-20"
}

test "a spacing that's typed is kept when another patch is tapped" {
  tab = open_tab("/")
  tab.tap("Tomatoes planted May 10")
  tab.type("Spacing", "60")
  tab.tap("Kale planted Jun 14")
  tab.tap("Tomatoes planted May 10")
  expect tab.value("Spacing") == "60"
}
