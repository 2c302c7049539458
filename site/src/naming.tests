// The names that the mint takes and refuses. rules/ has the finer points.
import test_tabs { css }
import ./helpers {
  chosen_name, complaint, design, melt_chosen, open_counter, saved_names, settings, strike_as,
  tray_names,
}

with test_tabs

test "a refused strike says why, and leaves the design as it was" {
  set_time_limit(240s)
  tab = open_counter()
  strike_as(tab, "Écu")
  tab.click("Mint")
  design(tab, 30, 12, "gold", "7 sides")
  before = settings(tab)
  expect complaint(tab) == ""
  for (name, reason) in [
    ("", "Give your coin a name."),
    ("   ", "Give your coin a name."),
    ("moon", "A coin in the tray already has that name."),
    ("TRIAL", "“Trial” is what the mint calls a piece that you’re trying."),
    ("écu", "A coin in the tray already has that name."),
    ("Thirteen long", "A name can have 12 characters at most."),
  ] {
    strike_as(tab, name)
    expect complaint(tab) == reason and settings(tab) == before and tab.value("Name") == name
    expect tray_names(tab)[6..] == ["Écu"]
  }

  strike_as(tab, "Twelve chars")
  expect tray_names(tab)[6..] == ["Écu", "Twelve chars"] and chosen_name(tab) == "Twelve chars"
  tab.click("Mint")
  expect settings(tab) == before and complaint(tab) == ""
}

test "what can't be seen in a typed name neither makes it a name nor makes it another" {
  set_time_limit(240s)
  tab = open_counter()
  strike_as(tab, "A B")
  taken = "A coin in the tray already has that name."
  for (name, reason) in [
    ("\u{200b}", "Give your coin a name."),
    ("Moon\u{200b}", taken),
    ("Mo\u{ad}on", taken),
    ("Trial\u{200b}", "“Trial” is what the mint calls a piece that you’re trying."),
    ("A  B", taken),
    ("A\u{a0}B", taken),
  ] {
    strike_as(tab, name)
    expect complaint(tab) == reason
  }

  for name in ["ABCDEF   GHIJK", "Ducat\u{202e}"] { strike_as(tab, name) }
  expect saved_names(tab) == ["A B", "ABCDEF GHIJK", "Ducat"]
  tab.click("Drop")
  expect tab.texts(css(".loupe h2")) == ["Ducat, settling on glass"]
}

test "the mint complains first of a shrill design, then of a full tray, and then of the name" {
  set_time_limit(240s)
  tab = open_counter()
  for name in ["A", "B", "C", "D", "E", "F"] { strike_as(tab, name) }
  tab.click("Mint")
  design(tab, 24, 34, "silver", "90 ridges")
  tab.click("Strike")
  expect complaint(tab) == "It rings above 8,000 Hz, which is too shrill to try or strike."
  design(tab, 44, 32, "silver", "90 ridges")
  expect complaint(tab) == "The tray holds six coins of your own. Melt one to make room."
  melt_chosen(tab)
  expect complaint(tab) == "Give your coin a name."
  tab.type("Name", "a")
  expect complaint(tab) == "A coin in the tray already has that name."
  tab.type("Name", "f")
  expect complaint(tab) == ""
}
