import test_tabs { BrowserTab, css, wait }
import ./helpers { color_over, described, listed, open_counter, readout, states_of, tallied }

with test_tabs

test "each button throws the chosen coin on the chosen slab" {
  tab = open_counter()
  for step in ["Spin", "Tower", "Wood", "Roll", "Compass", "Stone", "Drop"] { tab.click(step) }
  expect listed(tab)[3..]
    == ["Moon, spinning on glass", "Tower, rolling on wood", "Compass, settling on stone"]
  tab.click("Slap all")
  expect listed(tab).count(coin => coin.contains("heads") or coin.contains("tails")) == 6
  expect tab.is_disabled("Slap all")
  tab.click("Clear")
  expect described(tab) == "The counter is empty." and tab.is_disabled("Clear")
  expect color_over(tab, 106, 8).a == 0
}

test "the keys do what their list says, and holding one throws only one coin" {
  tab = open_counter()
  tab.press("c")
  tab.key_down("s")
  tab.key_repeat("s")
  tab.key_up("s")
  for key in ["r", "d", "z", "m"] { tab.press(key) }
  expect described(tab)
    == "Moon, spinning on glass. Moon, rolling on glass. Moon, settling on glass."
  expect tab.is_checked("Slow motion") and not tab.is_checked("Sound")
  tab.press("x")
  expect tab.is_disabled("Slap all")
}

test "a thirteenth moving coin is refused with a reason, until there's room" {
  full = "The counter is full of moving coins. Slap one, or let one settle."
  tab = open_counter()
  for _ in 0..12 { tab.press("s") }
  expect listed(tab) == List.filled(12, "Moon, spinning on glass") and not tab.is_visible(full)
  tab.press("d")
  expect listed(tab) == List.filled(12, "Moon, spinning on glass") and tab.is_visible(full)
  tab.press("x")
  wait(200ms)
  expect described(tab).contains("heads") and described(tab).contains("tails")
  tab.press("d")
  expect listed(tab)[11..] == ["Moon, settling on glass"]
}

fn moon_records(tab: BrowserTab) -> Text { tab.texts(css(".book tr"))[6] }

test "a Moon spins for 22.9 s after S, and for 27.0 s after Shift and S" {
  set_time_limit(120s)
  tab = open_counter()
  for (key, record) in [("s", "Moon – 22.9 s –"), ("shift+s", "Moon – 27.0 s –")] {
    tab.press("c")
    tab.press(key)
    wait(28s)
    expect moon_records(tab) == record
  }
}

test "with Shift a key throws harder, but still one chosen coin on the chosen slab" {
  tab = open_counter()
  for step in ["Clear", "Tower", "Stone"] { tab.click(step) }
  var starts = List<Text>()
  for key in ["r", "shift+r", "d", "shift+d"] {
    tab.press(key)
    starts.push("{readout(tab).tilt} at {readout(tab).speed}")
  }

  expect starts == ["79.0° at 260 mm/s", "79.0° at 340 mm/s", "36.0° at 0 mm/s", "40.0° at 0 mm/s"]
  tab.press("c")
  for key in ["shift", "s"] { tab.key_down(key) }
  tab.key_repeat("s")
  expect listed(tab) == ["Tower, spinning on stone"]
}

test "Shift and X slaps only the newest coin that's moving, and does nothing if none is" {
  tab = open_counter()
  for key in ["c", "shift+x", "s", "s", "s", "shift+x"] { tab.press(key) }
  expect states_of(tab) == ["spinning", "spinning", "flat"]
  tab.press("shift+x")
  wait(400ms)
  expect states_of(tab) == ["spinning", "flat", "flat"]
  expect tallied(tab) == 2 and moon_records(tab) == "Moon – – –"
  for _ in 0..2 { tab.press("shift+x") }
  wait(400ms)
  expect states_of(tab) == ["flat", "flat", "flat"] and tallied(tab) == 3
}

// Caps Lock swaps the case of the letter that the browser reports, and Shift swaps it back.
test "Caps Lock isn't Shift" {
  (letter, is_shifted, order) = each(
    ("S", false, Order.throw(:spin)),
    ("s", true, Order.throw_hard(:spin)),
    ("X", false, Order.slap_all),
    ("x", true, Order.slap_newest),
  )
  var keyboard = shortcuts.Listener()
  expect keyboard.press(KeyEvent { key: letter, shift: is_shifted }, commands) == order
}

test "the page lists the keys that take Shift" {
  tab = open_counter()
  sheet = tab.texts(css("section.wide-only dl"))[0]
  for line in [
    "Spin at full strength Shift S",
    "Roll at full strength Shift R",
    "Drop at full strength Shift D",
    "Slap the newest moving coin Shift X",
  ] {
    expect sheet.contains(line)
  }
}
