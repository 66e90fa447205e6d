import test_tabs { css, open_tab }

test "a seed packet gives its crop's figures, and the week that it would go in" with test_tabs {
  tab = open_tab("/")
  tab.click(css(".seeds button", text: "Corn"))
  expect tab.texts(css(".facts dd")) == ["30 cm", "80 days", "May 9"]
  expect tab.texts(css(".panel p strong")) == ["Jul 26 – Aug 1"]
}
