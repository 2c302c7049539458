import json
import test_tabs { BrowserTab, css, open_tab, wait }
import ./helpers {
  chosen_name, complaint, design, has_no_record, ledger_rows, listed, open_counter, point_over,
  press_for, readout, settings, strike_as, tallied, tray_names,
}
import ./rules/purse { OwnCoin, Saved }
import ./rules/samples { moon }
import ./rules/surface { Surface }
import ./views { coins }

with test_tabs

test "the tray describes each coin, and one is chosen at a time" {
  tab = open_tab("/")
  expect tab.texts(css(".tray label")) == [
    "Minnow 22 mm tin smooth edge",
    "Tide 28 mm copper 36 ridges",
    "Compass 32 mm bronze smooth edge",
    "Tower 34 mm nickel 7 sides",
    "Sol 38 mm gold 12 scallops",
    "Moon 44 mm silver 90 ridges",
  ]
  expect tab.is_checked("Moon")
  tab.click("Tide")
  expect tab.is_checked("Tide") and not tab.is_checked("Moon")
}

test "a coin that's struck is chosen and last in the tray, and outlasts a reload with its record" {
  set_time_limit(240s)
  tab = open_counter()
  for step in ["Clear", "Mint"] { tab.click(step) }
  design(tab, 50, 40, "silver", "smooth edge")
  expect settings(tab).ends_with("2,170 Hz")
  tab.type("Name", " Écu d'or ")
  expect tab.name_of(css("#mint-heads")).ends_with(" ÉCU D'OR")
  tab.click("Strike")
  expect not tab.is_visible("The mint") and tab.is_checked("Écu d'or") and tab.is_focused("Mint")
  tab.press("shift+s")
  expect listed(tab) == ["Écu d'or, spinning on glass"]
  wait(32s)
  for _ in 0..2 {
    expect tab.texts(css(".tray label"))[6..] == ["Écu d'or 50 mm silver smooth edge"]
    expect ledger_rows(tab)[5..] == ["Moon – – –", "Écu d'or – 30.5 s –"] and tallied(tab) == 1
    tab.reload()
  }
}

test "a refused strike says why, and leaves the design as it was" {
  set_time_limit(240s)
  tab = open_counter()
  strike_as(tab, "Écu")
  tab.click("Mint")
  design(tab, 30, 12, "gold", "7 sides")
  before = settings(tab)
  expect complaint(tab) == ""
  for (name, reason) in [
    ("", "Give your coin a name."),
    ("   ", "Give your coin a name."),
    ("moon", "A coin in the tray already has that name."),
    ("TRIAL", "“Trial” is what the mint calls a piece that you’re trying."),
    ("écu", "A coin in the tray already has that name."),
    ("Thirteen long", "A name can have 12 characters at most."),
  ] {
    strike_as(tab, name)
    expect complaint(tab) == reason and settings(tab) == before and tab.value("Name") == name
    expect tray_names(tab)[6..] == ["Écu"]
  }

  strike_as(tab, "Twelve chars")
  expect tray_names(tab)[6..] == ["Écu", "Twelve chars"] and chosen_name(tab) == "Twelve chars"
  tab.click("Mint")
  expect settings(tab) == before and complaint(tab) == ""
}

test "what can't be seen in a typed name neither makes it a name nor makes it another" {
  set_time_limit(240s)
  tab = open_counter()
  strike_as(tab, "A B")
  taken = "A coin in the tray already has that name."
  for (name, reason) in [
    ("\u{200b}", "Give your coin a name."),
    ("Moon\u{200b}", taken),
    ("Mo\u{ad}on", taken),
    ("Trial\u{200b}", "“Trial” is what the mint calls a piece that you’re trying."),
    ("A  B", taken),
    ("A\u{a0}B", taken),
  ] {
    strike_as(tab, name)
    expect complaint(tab) == reason
  }

  for name in ["ABCDEF   GHIJK", "Ducat\u{202e}"] { strike_as(tab, name) }
  expect saved_names(tab) == ["A B", "ABCDEF GHIJK", "Ducat"]
  tab.click("Drop")
  expect tab.texts(css(".loupe h2")) == ["Ducat, settling on glass"]
}

// These are exact, where the page's own text has its spaces run together.
fn saved_names(tab: BrowserTab) -> List<Text> {
  text = tab.stored(:local, "coins") else panic("the coins are saved")
  (json.decode<Saved>(text) catch _ { panic("they can be read") }).coins.map(coin => coin.name)
}

test "coins that were saved with look-alike names keep them, and their records" {
  set_time_limit(240s)
  names: List<Text> = ["A B", "A  B", "Moon\u{200b}"]
  records = Map.of([Surface.glass], slab => (slab, 12_500))
  own = names.map(name => OwnCoin { serial: name, name, design: moon.design, records })
  tab = open_counter()
  tab.store(:local, "coins", json.encode(Saved { coins: own }))
  for count in [3, 4] {
    tab.reload()
    expect tray_names(tab).size == 6 + count and saved_names(tab)[..3] == names
    expect ledger_rows(tab)[6..9].all(row => row.ends_with(" – 12.5 s –"))
    if count == 3 { strike_as(tab, "Ducat") }
  }
}

test "a design of 8,005 Hz can't be struck, and one of 7,994 Hz can" {
  tab = open_counter()
  tab.click("Mint")
  design(tab, 24, 34, "silver", "90 ridges")
  strike_as(tab, "Shrill")
  expect tray_names(tab).size == 6 and complaint(tab).starts_with("It rings above 8,000 Hz")
  design(tab, 24, 26, "bronze", "90 ridges")
  tab.press_in("Name", "enter")
  expect tray_names(tab)[6..] == ["Shrill"]
}

test "six coins with the widest names make the counter no smaller, and the page no wider" {
  set_time_limit(240s)
  tab = open_counter()
  windows = [(320, 600), (620, 800), (844, 340), (1280, 720)]
  before = windows.map(((width, height)) => {
    tab.resize(width, height)
    tab.bounding_box(coins).width
  })

  for i in 0..6 { strike_as(tab, "WWWWWWWWWWW{i}") }
  tab.press("s")
  for i, (width, height) in windows {
    tab.resize(width, height)
    expect tray_names(tab).size == 12 and tab.bounding_box(coins).width == before[i]
    for part in ["html", ".tray", ".loupe h2"] { expect not tab.overflows_horizontally(css(part)) }
  }
}

// Where Spin, Roll and Drop are, measured from the top of the page however it's scrolled.
fn button_tops(tab: BrowserTab) -> List<F64> {
  top = tab.bounding_box(css("html")).y
  ["Spin", "Roll", "Drop"].map(button => tab.bounding_box(button).y - top)
}

test "in a window of 1280 by 800, the buttons stay in sight with one coin of one's own, or six" {
  set_time_limit(240s)
  tab = open_counter()
  tab.resize(1280, 800)
  for names in ["A", "B C D E F"] {
    for name in names.words() { strike_as(tab, name) }
    tab.reload()
    for button in ["Spin", "Roll", "Drop"] {
      box = tab.bounding_box(button)
      expect box.y >= 0.0 and box.y + box.height <= 800.0
    }

    expect button_tops(tab).all(top => top <= 713.0)
    expect tab.bounding_box(coins).width.is_near(896.8, 0.1)
  }

  expect tray_names(tab).size == 12
}

test "a full tray leaves the buttons where they were, no lower than they were beneath six coins" {
  set_time_limit(240s)
  tab = open_counter()

  // The last figure is how far down the buttons were when they came after the tray.
  windows = [(320, 530, 725.0), (620, 800, 571.0), (844, 340, 555.0), (1920, 1080, 830.0)]
  before = windows.map(((width, height, _)) => {
    tab.resize(width, height)
    button_tops(tab)
  })

  for i in 0..6 { strike_as(tab, "WWWWWWWWWWW{i}") }
  for i, (width, height, lowest) in windows {
    tab.resize(width, height)
    expect tray_names(tab).size == 12 and button_tops(tab) == before[i]
    expect before[i].all(top => top <= lowest)
  }
}

test "a saved coin that breaks a limit is left out, and the others and the ledger still load" {
  tab = open_counter()
  for name in ["Ducat", "Groat"] { strike_as(tab, name) }
  for key in ["s", "x"] { tab.press(key) }
  wait(400ms)
  text = tab.stored(:local, "coins") else panic("the coins are saved")
  tab.store(:local, "coins", text.replace("Ducat", "Much too long"))
  tab.reload()
  expect tray_names(tab)[6..] == ["Groat"] and tallied(tab) == 1
  strike_as(tab, "Ducat")
  expect tray_names(tab)[6..] == ["Groat", "Ducat"]
}

test "of two tabs that have designed coins of one name, only the first strikes it" {
  set_time_limit(120s)
  tabs = [open_counter(), open_counter()]
  for tab in tabs {
    tab.click("Mint")
    tab.type("Name", "Ducat")
  }

  for tab in tabs { tab.click("Strike") }
  expect tabs.map(tab => tray_names(tab)[6..].join(", ")) == ["Ducat", "Ducat"]
  expect tabs.map(tab => chosen_name(tab)) == ["Ducat", "Moon"]
  expect complaint(tabs[1]) == "A coin in the tray already has that name."
}

fn melt_chosen(tab: BrowserTab) {
  for step in ["Melt", "Melt it"] { tab.click(step) }
}

test "only a coin of one's own can be melted, after one question, and just its records go" {
  set_time_limit(240s)
  tab = open_counter()
  expect not tab.is_visible("Melt")
  tab.click("Clear")
  for (name, x) in [("Ducat", -125.0), ("Groat", 125.0)] {
    strike_as(tab, name)
    press_for(tab, x, 55, 0ms)
  }

  wait(10s)
  rows = ledger_rows(tab)
  expect rows[6] == "Ducat 5.2 s – –"
    and rows[7].starts_with("Groat – – ")
    and rows[7].ends_with(" s")
  for step in ["Ducat", "Melt"] { tab.click(step) }
  expect tab.is_visible("Melt Ducat?")
  tab.click("Cancel")
  expect ledger_rows(tab) == rows and chosen_name(tab) == "Ducat"
  melt_chosen(tab)
  expect chosen_name(tab) == "Moon" and tab.is_checked("Moon") and tab.is_focused("Mint")
  expect not tab.is_visible("Melt")
  tab.reload()
  expect ledger_rows(tab) == rows[..6] + rows[7..] and tallied(tab) == 2
  expect tray_names(tab)[6..] == ["Groat"]
}

test "a seventh coin is refused but can be tried, and can be struck once another is melted" {
  set_time_limit(240s)
  tab = open_counter()
  for name in ["A", "B", "C", "D", "E", "F"] { strike_as(tab, name) }
  tab.click("Mint")
  design(tab, 30, 12, "gold", "7 sides")
  strike_as(tab, "G")
  expect complaint(tab) == "The tray holds six coins of your own. Melt one to make room."
  tab.press("s")
  expect listed(tab)[3..] == ["Trial, spinning on glass"] and tray_names(tab).size == 12
  melt_chosen(tab)
  expect complaint(tab) == ""
  tab.click("Strike")
  expect tray_names(tab)[6..] == ["A", "B", "C", "D", "E", "G"]
  expect tab.texts(css(".tray .chosen")) == ["G 30 mm gold 7 sides"]
}

test "a melted coin's piece runs on and is tallied, but sets no record for its twin or the Moon" {
  set_time_limit(240s)
  tab = open_counter()
  tab.click("Clear")
  strike_as(tab, "Twin")
  tab.press("s")
  wait(24s)
  expect ledger_rows(tab)[5..] == ["Moon – – –", "Twin – 22.9 s –"]
  for key in ["c", "shift+s"] { tab.press(key) }
  melt_chosen(tab)
  strike_as(tab, "Twin")
  expect listed(tab) == ["Twin, spinning on glass"]
  wait(28s)
  expect readout(tab).time == "27.0 s" and tallied(tab) == 2
  expect ledger_rows(tab).size == 7 and has_no_record(tab)
}

test "a piece that's held as another tab melts its coin keeps its name, however often it's thrown" {
  set_time_limit(240s)
  (tab, other) = (open_counter(), open_counter())
  strike_as(tab, "Ducat")
  point_over(tab, -125, 55)
  tab.pointer_down()
  other.click("Ducat")
  melt_chosen(other)
  strike_as(other, "Ducat")
  tab.pointer_up()
  for _ in 0..2 {
    expect listed(tab)[3..] == ["Ducat, settling on wood"]
    wait(6s)
    press_for(tab, -125, 55, 0ms)
  }

  expect tallied(tab) == 2 and has_no_record(tab) and chosen_name(tab) == "Moon"
}

test "two tabs share their coins, and a ledger from before the mint keeps everything" {
  set_time_limit(240s)
  tabs = [open_counter(), open_counter()]
  tabs[0].store(
    :local,
    "ledger",
    `{"heads":7,"tails":2,"records":[{"kind":"tide","surface":"glass","milliseconds":12500}]}`,
  )
  tabs[1].reload()
  strike_as(tabs[0], "Ducat")
  wait(1s)
  strike_as(tabs[1], "Groat")
  for tab in tabs { expect tray_names(tab)[6..] == ["Ducat", "Groat"] }
  expect tabs.map(tab => chosen_name(tab)) == ["Ducat", "Groat"]
  tabs[1].click("Ducat")
  melt_chosen(tabs[1])
  for tab in tabs {
    expect tray_names(tab)[6..] == ["Groat"] and tab.is_checked("Moon")
    expect tab.texts(css(".tally")) == ["7 heads, 2 tails"]
    expect ledger_rows(tab)[1] == "Tide – 12.5 s –"
  }
}

test "a question that's left open melts no later coin of the same name" {
  set_time_limit(240s)
  (tab, other) = (open_counter(), open_counter())
  strike_as(tab, "Ducat")
  tab.click("Melt")
  other.click("Ducat")
  melt_chosen(other)
  strike_as(other, "Ducat")
  tab.click("Melt it")
  expect tray_names(tab)[6..] == ["Ducat"] and chosen_name(other) == "Ducat"
}
