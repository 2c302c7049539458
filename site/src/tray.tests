import test_tabs { css, open_tab, wait }
import ./helpers {
  chosen_name, coins, complaint, design, ledger_rows, listed, open_counter, settings, strike_as,
  tallied, tray_names,
}

with test_tabs

test "the tray describes each coin, and one is chosen at a time" {
  tab = open_tab("/")
  expect tab.texts(css(".tray label")) == [
    "Minnow 22 mm tin smooth edge",
    "Tide 28 mm copper 36 ridges",
    "Compass 32 mm bronze smooth edge",
    "Tower 34 mm nickel 7 sides",
    "Sol 38 mm gold 12 scallops",
    "Moon 44 mm silver 90 ridges",
  ]
  expect tab.is_checked("Moon")
  tab.click("Tide")
  expect tab.is_checked("Tide") and not tab.is_checked("Moon")
}

test "a coin that's struck is chosen and last in the tray, and outlasts a reload with its record" {
  set_time_limit(240s)
  tab = open_counter()
  for step in ["Clear", "Mint"] { tab.click(step) }
  design(tab, 50, 40, "silver", "smooth edge")
  expect settings(tab).ends_with("2,170 Hz")
  tab.type("Name", " Écu d'or ")
  expect tab.name_of(css("#mint-heads")).ends_with(" ÉCU D'OR")
  tab.click("Strike")
  expect not tab.is_visible("The mint") and tab.is_checked("Écu d'or") and tab.is_focused("Mint")
  tab.press("shift+s")
  expect listed(tab) == ["Écu d'or, spinning on glass"]
  wait(32s)
  for _ in 0..2 {
    expect tab.texts(css(".tray label"))[6..] == ["Écu d'or 50 mm silver smooth edge"]
    expect ledger_rows(tab)[5..] == ["Moon – – –", "Écu d'or – 30.5 s –"] and tallied(tab) == 1
    tab.reload()
  }
}

test "a refused strike says why, and leaves the design as it was" {
  set_time_limit(240s)
  tab = open_counter()
  strike_as(tab, "Écu")
  tab.click("Mint")
  design(tab, 30, 12, "gold", "7 sides")
  before = settings(tab)
  expect complaint(tab) == ""
  for (name, reason) in [
    ("", "Give your coin a name."),
    ("   ", "Give your coin a name."),
    ("moon", "A coin in the tray already has that name."),
    ("TRIAL", "“Trial” is what the mint calls a piece that you’re trying."),
    ("écu", "A coin in the tray already has that name."),
    ("Thirteen long", "A name can have 12 characters at most."),
  ] {
    strike_as(tab, name)
    expect complaint(tab) == reason and settings(tab) == before and tab.value("Name") == name
    expect tray_names(tab)[6..] == ["Écu"]
  }

  strike_as(tab, "Twelve chars")
  expect tray_names(tab)[6..] == ["Écu", "Twelve chars"] and chosen_name(tab) == "Twelve chars"
  tab.click("Mint")
  expect settings(tab) == before and complaint(tab) == ""
}

test "a design of 8,005 Hz can't be struck, and one of 7,994 Hz can" {
  tab = open_counter()
  tab.click("Mint")
  design(tab, 24, 34, "silver", "90 ridges")
  strike_as(tab, "Shrill")
  expect tray_names(tab).size == 6 and complaint(tab).starts_with("It rings above 8,000 Hz")
  design(tab, 24, 26, "bronze", "90 ridges")
  tab.press_in("Name", "enter")
  expect tray_names(tab)[6..] == ["Shrill"]
}

test "six coins with the widest names make the counter no smaller, and the page no wider" {
  set_time_limit(240s)
  tab = open_counter()
  windows = [(320, 600), (620, 800), (844, 340), (1280, 720)]
  before = windows.map(((width, height)) => {
    tab.resize(width, height)
    tab.bounding_box(coins).width
  })

  for i in 0..6 { strike_as(tab, "WWWWWWWWWWW{i}") }
  tab.press("s")
  for i, (width, height) in windows {
    tab.resize(width, height)
    expect tray_names(tab).size == 12 and tab.bounding_box(coins).width == before[i]
    for part in ["html", ".tray", ".loupe h2"] { expect not tab.overflows_horizontally(css(part)) }
  }
}

test "a saved coin that breaks a limit is left out, and the others and the ledger still load" {
  tab = open_counter()
  for name in ["Ducat", "Groat"] { strike_as(tab, name) }
  for key in ["s", "x"] { tab.press(key) }
  wait(400ms)
  text = tab.stored(:local, "coins") else panic("the coins are saved")
  tab.store(:local, "coins", text.replace("Ducat", "Much too long"))
  tab.reload()
  expect tray_names(tab)[6..] == ["Groat"] and tallied(tab) == 1
  strike_as(tab, "Ducat")
  expect tray_names(tab)[6..] == ["Groat", "Ducat"]
}

test "of two tabs that have designed coins of one name, only the first strikes it" {
  set_time_limit(120s)
  tabs = [open_counter(), open_counter()]
  for tab in tabs {
    tab.click("Mint")
    tab.type("Name", "Ducat")
  }

  for tab in tabs { tab.click("Strike") }
  expect tabs.map(tab => tray_names(tab)[6..].join(", ")) == ["Ducat", "Ducat"]
  expect tabs.map(tab => chosen_name(tab)) == ["Ducat", "Moon"]
  expect complaint(tabs[1]) == "A coin in the tray already has that name."
}
