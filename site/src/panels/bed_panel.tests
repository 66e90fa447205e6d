import test_tabs { css, open_tab }
import ../gardener { enter, open_saved, plants_drawn, saved_garden }
import ../rules/garden { Garden }
import ../rules/season { usual_frosts }

with test_tabs

test "a bed can be made, named, sized and planted without a pointer" {
  tab = open_tab("/")
  tab.click("Draw a bed")
  tab.click("Place one for me")
  enter(tab, "Name", " Herbs ")
  enter(tab, "Name", "  ")
  enter(tab, "Name", "\u{200b}")
  enter(tab, "Width", "100")
  expect tab.texts(css(".panel hgroup > *")) == ["Herbs", "1.2 m²"]
  tab.click(css(".seeds button", text: "Chard"))
  tab.click("Fill Herbs")
  expect plants_drawn(tab, "chard") == 12
}

test "a bed's name keeps the spaces in its middle" {
  tab = open_tab("/")
  tab.press_in("North bed", "enter")
  enter(tab, "Name", "Herb  bed")
  expect saved_garden(tab).beds[0].name == "Herb  bed"
}

test "beds are placed beside the others or below them, whichever keeps the map wide" {
  tab = open_saved(Garden(usual_frosts))
  for _ in 0..4 {
    tab.click("Draw a bed")
    tab.click("Place one for me")
  }

  expect saved_garden(tab).beds.map(bed => bed.ground)
    == [(50, 50), (340, 50), (50, 230), (630, 50)].map(((left, top)) => Ground(left, top, 240, 120))
}

test "a bed can still be placed when another is in the garden's far corner" {
  var garden = Garden(usual_frosts)
  garden.put_bed(Bed { id: 1, name: "Far bed", ground: Ground(4700, 4800, 240, 120) })
  tab = open_saved(garden)
  tab.click("Draw a bed")
  tab.click("Place one for me")
  expect tab.count(css(".bed")) == 2
}

test "a bed can't be shrunk from under its patches" {
  tab = open_tab("/")
  tab.press_in("North bed", "enter")
  enter(tab, "Width", "390")
  expect tab.is_visible("That would leave 2026’s corn outside the bed.")
    and tab.value("Width") == "400"
}

test "removing a planted bed asks first, and can be undone" {
  tab = open_tab("/")
  tab.press_in("North bed", "enter")
  tab.click("Remove bed")
  expect tab.is_visible("That also removes 7 patches, counting every year's.")
  tab.click("Cancel")
  expect tab.count(css(".bar")) == 11
  tab.click("Remove bed")
  tab.click("Remove")
  expect tab.count(css(".bar")) == 6
  tab.click("Undo")
  expect tab.count(css(".bar")) == 11
}
