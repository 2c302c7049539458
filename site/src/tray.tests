import test_tabs { css, open_tab, wait }
import ./helpers {
  complaint, design, ledger_rows, listed, melt_chosen, open_counter, settings, strike_as, tallied,
  tray_names,
}

with test_tabs

test "the tray describes each coin, and one is chosen at a time" {
  tab = open_tab("/")
  expect tab.texts(css(".tray label")) == [
    "Minnow 22 mm tin smooth edge",
    "Tide 28 mm copper 36 ridges",
    "Compass 32 mm bronze smooth edge",
    "Tower 34 mm nickel 7 sides",
    "Sol 38 mm gold 12 scallops",
    "Moon 44 mm silver 90 ridges",
  ]
  expect tab.is_checked("Moon")
  tab.click("Tide")
  expect tab.is_checked("Tide") and not tab.is_checked("Moon")
}

test "a coin that's struck is chosen and last in the tray, and outlasts a reload with its record" {
  set_time_limit(240s)
  tab = open_counter()
  for step in ["Clear", "Mint"] { tab.click(step) }
  design(tab, 50, 40, "silver", "smooth edge")
  expect settings(tab).ends_with("2,170 Hz")
  tab.type("Name", " Écu d'or ")
  expect tab.name_of(css("#mint-heads")).ends_with(" ÉCU D'OR")
  tab.click("Strike")
  expect not tab.is_visible("The mint") and tab.is_checked("Écu d'or") and tab.is_focused("Mint")
  tab.press("shift+s")
  expect listed(tab) == ["Écu d'or, spinning on glass"]
  wait(32s)
  for _ in 0..2 {
    expect tab.texts(css(".tray label"))[6..] == ["Écu d'or 50 mm silver smooth edge"]
    expect ledger_rows(tab)[5..] == ["Moon – – –", "Écu d'or – 30.5 s –"] and tallied(tab) == 1
    tab.reload()
  }
}

test "a design of 8,005 Hz can't be struck, and one of 7,994 Hz can" {
  tab = open_counter()
  tab.click("Mint")
  design(tab, 24, 34, "silver", "90 ridges")
  strike_as(tab, "Shrill")
  expect tray_names(tab).size == 6 and complaint(tab).starts_with("It rings above 8,000 Hz")
  design(tab, 24, 26, "bronze", "90 ridges")
  tab.press_in("Name", "enter")
  expect tray_names(tab)[6..] == ["Shrill"]
}

test "a seventh coin is refused but can be tried, and can be struck once another is melted" {
  set_time_limit(240s)
  tab = open_counter()
  for name in ["A", "B", "C", "D", "E", "F"] { strike_as(tab, name) }
  tab.click("Mint")
  design(tab, 30, 12, "gold", "7 sides")
  strike_as(tab, "G")
  expect complaint(tab) == "The tray holds six coins of your own. Melt one to make room."
  tab.press("s")
  expect listed(tab)[3..] == ["Trial, spinning on glass"] and tray_names(tab).size == 12
  melt_chosen(tab)
  expect complaint(tab) == ""
  tab.click("Strike")
  expect tray_names(tab)[6..] == ["A", "B", "C", "D", "E", "G"]
  expect tab.texts(css(".tray .chosen")) == ["G 30 mm gold 7 sides"]
}
