import test_tabs { wait }
import ./helpers { color_over, described, listed, open_counter }

with test_tabs

test "each button throws the chosen coin on the chosen slab" {
  tab = open_counter()
  for step in ["Spin", "Tower", "Wood", "Roll", "Compass", "Stone", "Drop"] { tab.click(step) }
  expect listed(tab)[3..]
    == ["Moon, spinning on glass", "Tower, rolling on wood", "Compass, settling on stone"]
  tab.click("Slap all")
  expect listed(tab).count(coin => coin.contains("heads") or coin.contains("tails")) == 6
  expect tab.is_disabled("Slap all")
  tab.click("Clear")
  expect described(tab) == "The counter is empty." and tab.is_disabled("Clear")
  expect color_over(tab, 106, 8).a == 0
}

test "the keys do what their list says, and holding one throws only one coin" {
  tab = open_counter()
  tab.press("c")
  tab.key_down("s")
  tab.key_repeat("s")
  tab.key_up("s")
  for key in ["r", "d", "z", "m"] { tab.press(key) }
  expect described(tab)
    == "Moon, spinning on glass. Moon, rolling on glass. Moon, settling on glass."
  expect tab.is_checked("Slow motion") and not tab.is_checked("Sound")
  tab.press("x")
  expect tab.is_disabled("Slap all")
}

test "a thirteenth moving coin is refused with a reason, until there's room" {
  full = "The counter is full of moving coins. Slap one, or let one settle."
  tab = open_counter()
  for _ in 0..12 { tab.press("s") }
  expect listed(tab) == List.filled(12, "Moon, spinning on glass") and not tab.is_visible(full)
  tab.press("d")
  expect listed(tab) == List.filled(12, "Moon, spinning on glass") and tab.is_visible(full)
  tab.press("x")
  wait(200ms)
  expect described(tab).contains("heads") and described(tab).contains("tails")
  tab.press("d")
  expect listed(tab)[11..] == ["Moon, settling on glass"]
}
