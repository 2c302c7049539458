import test_tabs { css }
import ./helpers { complaint, design, open_counter, settings }

with test_tabs

const moons = "44 mm, 3.2 mm, silver, milled, moon, 50, no hole, 2,241 Hz"
const too_shrill = "It rings above 8,000 Hz, which is too shrill to try or strike."

test "the mint starts from the chosen coin, and starts again when another is chosen" {
  tab = open_counter()
  expect not tab.is_visible("The mint")
  tab.click("Mint")
  expect settings(tab) == moons and tab.value("Name") == ""
  tab.type("Name", "Groat")
  tab.type("Value", "7")
  tab.click(css(".tray [aria-label=Compass]"))
  expect settings(tab) == "32 mm, 2.0 mm, bronze, smooth, compass, 5, hole, 3,459 Hz"
  expect tab.value("Name") == ""
}

test "closing the mint discards the design, and gives the focus back" {
  tab = open_counter()
  tab.click("Mint")
  design(tab, 20, 12, "tin", "7 sides")
  tab.type("Name", "Groat")
  expect settings(tab) == "20 mm, 1.2 mm, tin, faceted, moon, 50, no hole, 3,795 Hz"
  tab.click("Close the mint")
  expect not tab.is_visible("The mint") and tab.is_focused("Mint")
  tab.click("Mint")
  expect settings(tab) == moons and tab.value("Name") == ""
}

test "the mint offers just the sizes, metals, edges, emblems and values that are allowed" {
  tab = open_counter()
  tab.click("Mint")
  var sizes = List<Text>()
  for (i, slider) in [(0, "Diameter"), (1, "Thickness")] {
    for key in ["home", "right", "end"] {
      tab.press_in(slider, key)
      sizes.push(tab.texts(css(".mint b"))[i])
    }
  }

  expect sizes == ["20 mm", "22 mm", "50 mm", "1.2 mm", "1.4 mm", "4.0 mm"]
  expect tab.count(css(".mint option")) == 6 + 5 + 6 + 99
}

test "the mint says when a design is too shrill, and only then" {
  tab = open_counter()
  tab.click("Mint")
  design(tab, 24, 34, "silver", "90 ridges")
  expect settings(tab).ends_with("8,005 Hz") and complaint(tab) == too_shrill
  design(tab, 24, 26, "bronze", "90 ridges")
  expect settings(tab).ends_with("7,994 Hz") and complaint(tab) == ""
}
