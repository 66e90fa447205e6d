import test_tabs { open_tab }
import ../gardener { enter }

with test_tabs

test "a frost date is kept for every year, but can't cross the other one" {
  tab = open_tab("/")
  enter(tab, "First autumn frost", "2027-11-03")
  tab.type("Last spring frost", "2027-11-03")
  expect tab.is_visible("Choose Jan 1 to Nov 2, 2027.")
  tab.click("Next year")
  expect tab.value("Last spring frost") == "2028-04-25"
    and tab.value("First autumn frost") == "2028-11-03"
}
