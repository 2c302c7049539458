import test_tabs { css, open_tab }

with test_tabs

test "the tray describes each coin, and one is chosen at a time" {
  tab = open_tab("/")
  expect tab.texts(css(".tray label")) == [
    "Minnow 22 mm tin smooth edge",
    "Tide 28 mm copper 36 ridges",
    "Compass 32 mm bronze smooth edge",
    "Tower 34 mm nickel 7 sides",
    "Sol 38 mm gold 12 scallops",
    "Moon 44 mm silver 90 ridges",
  ]
  expect tab.is_checked("Moon")
  tab.click("Tide")
  expect tab.is_checked("Tide") and not tab.is_checked("Moon")
}
