import test_tabs { css, open_tab }

with test_tabs

test "a first visit shows the example garden in high summer" {
  tab = open_tab("/")
  expect tab.texts(css(".bed text")) == ["North bed", "South bed", "By the shed"]
  expect tab.texts(css(".tag")).sorted() == [
    "Basil", "Beans", "Cabbage", "Carrots", "Kale", "Lettuce", "Peppers", "Tomatoes", "Zucchini",
  ]
}

test "the tomatoes stand in two rows of four, half a meter apart" {
  tab = open_tab("/")
  expect tab.count(css("[data-crop=tomatoes] use")) == 8
  expect tab.attribute(css("[data-crop=tomatoes]"), "transform") == "translate(40 50) scale(0.1)"
  last = tab.attribute(css("[data-crop=tomatoes] use:last-child"), "transform") else ""
  expect last.starts_with("translate(1750 850)")
}
