import test_tabs { BrowserTab, css, wait }
import ./helpers {
  color_over, listed, open_counter, pixel_of, point_over, press_for, states_of, tallied,
}
import ./views { coins }

with test_tabs

test "a tap drops the chosen coin on its rim, and it ends up showing a face" {
  tab = open_counter()
  tab.click("Minnow")
  press_for(tab, 110, -55, 0ms)
  expect listed(tab)[3..] == ["Minnow, settling on stone"]
  wait(4s)
  expect listed(tab)[3] is "Minnow, heads on stone" | "Minnow, tails on stone"
  expect color_over(tab, 110, -55).a == 255
}

test "holding spins a coin, and a touch slaps only that one" {
  tab = open_counter()
  press_for(tab, 0, 55, 1s)
  press_for(tab, 110, -50, 1s)
  expect listed(tab)[3..] == ["Moon, spinning on glass", "Moon, spinning on stone"]

  // This is the top of the upright coin, which is drawn well behind the spot that it stands on.
  press_for(tab, 110, -80, 0ms)
  expect listed(tab)[3..]
    is ["Moon, spinning on glass", "Moon, heads on stone" | "Moon, tails on stone"]
}

test "touching the top of a spinning coin slaps it, and not the flat one that's behind it" {
  tab = open_counter()
  for step in ["Clear", "Minnow"] { tab.click(step) }
  press_for(tab, 110, -34, 0ms)
  for step in ["Slap all", "Moon"] { tab.click(step) }
  press_for(tab, 110, 0, 1s)
  press_for(tab, 110, -30, 0ms)
  expect listed(tab).size == 2 and tab.is_disabled("Slap all")
}

test "a drag rolls a coin that way, even if it ends off the counter" {
  tab = open_counter()
  point_over(tab, -65, 50)
  tab.pointer_down()
  point_over(tab, 168, 50)
  tab.pointer_up()
  expect listed(tab)[3..] == ["Moon, rolling on wood"]
  wait(400ms)
  expect listed(tab)[3..] == ["Moon, rolling on glass"]
}

test "a flat coin is picked up and flicked again, whatever is chosen in the tray" {
  tab = open_counter()
  press_for(tab, 106, 8, 1s)
  expect listed(tab) == ["Tide, heads on wood", "Moon, heads on glass", "Sol, spinning on stone"]
}

test "Escape puts a held coin back in the tray" {
  tab = open_counter()
  point_over(tab, 110, -50)
  tab.pointer_down()
  expect color_over(tab, 110, -60).a == 255
  tab.press("escape")
  tab.pointer_up()
  expect listed(tab).size == 3 and color_over(tab, 110, -60).a == 0
}

test "Escape puts back a flat coin that was picked up, which isn't tallied again" {
  tab = open_counter()
  for step in ["Clear", "Tide"] { tab.click(step) }
  for _ in 0..2 { press_for(tab, 0, 0, 0ms) }
  wait(1s)
  tab.pointer_down()
  expect tab.texts(css(".loupe h2")) == ["No coin to watch"]
  tab.press("escape")
  tab.pointer_up()
  wait(400ms)
  expect listed(tab) == ["The counter is empty"] and tallied(tab) == 1
}

test "a click throws nothing while Ctrl is held" {
  tab = open_counter()
  tab.press("c")
  tab.key_down("ctrl")
  press_for(tab, 0, 0, 0ms)
  expect listed(tab) == ["The counter is empty"]
  tab.key_up("ctrl")
  press_for(tab, 0, 0, 0ms)
  expect listed(tab) == ["Moon, settling on glass"]
}

test "a right click and an interrupted touch flick nothing" {
  tab = open_counter()
  point_over(tab, 110, -50)
  tab.right_click(coins)
  (x, y) = pixel_of(tab, 110, -50)
  tab.finger_down(coins, x, y)
  tab.cancel_touch()
  expect listed(tab).size == 3 and color_over(tab, 110, -60).a == 0
}

test "two fingers each throw their own coin" {
  tab = open_counter()
  ((x, y), (other_x, other_y)) = (pixel_of(tab, 110, -50), pixel_of(tab, 0, 55))
  tab.finger_down(coins, x, y)
  tab.finger_down(coins, other_x, other_y, finger: 2)
  tab.finger_move(coins, other_x - 90.0, other_y, finger: 2)
  wait(1s)
  tab.finger_up()
  expect listed(tab)[3..] == ["Moon, spinning on stone"]
  tab.finger_up(finger: 2)
  expect listed(tab)[3..] == ["Moon, spinning on stone", "Moon, rolling on glass"]
}

test "a held coin is thrown as its own pointer says, whatever another one does meanwhile" {
  set_time_limit(120s)
  tab = open_counter()
  for is_drag in [false, true] {
    for other in ["lifts", "drags", "is interrupted"] {
      tab.press("c")
      point_over(tab, 110, -50)
      tab.pointer_down()
      (x, y) = pixel_of(tab, -110, 55)
      tab.finger_down(coins, x, y)
      if other == "drags" { tab.finger_move(coins, x, y - 90.0) }
      wait(1s)
      if other == "is interrupted" { tab.cancel_touch() } else { tab.finger_up() }
      if is_drag { point_over(tab, 110, 0) }
      tab.pointer_up()
      expect listed(tab).size == if other == "is interrupted" { 1 } else { 2 }
      expect listed(tab).last() == "Moon, {if is_drag { "rolling" } else { "spinning" }} on stone"
    }
  }
}

fn open_with_spinning_moon() -> BrowserTab {
  tab = open_counter()
  tab.press("c")
  press_for(tab, 110, 0, 1s)
  tab
}

test "a double tap on a coin's foot or its top leaves it flat, and counts once" {
  y = each(0.0, -35.0)
  tab = open_with_spinning_moon()
  press_for(tab, 110, y, 0ms)
  wait(200ms)
  press_for(tab, 110, y, 0ms)
  expect states_of(tab) == ["flat"]
  wait(400ms)
  expect tallied(tab) == 1
}

test "in slow motion, a tap 0.6 s after a slap picks the coin up and drops it" {
  tab = open_with_spinning_moon()
  tab.click("Slow motion")
  press_for(tab, 110, 0, 0ms)
  wait(600ms)
  expect states_of(tab) == ["flat"]
  press_for(tab, 110, 0, 0ms)
  expect listed(tab) == ["Moon, settling on stone"]
}

test "a tap far from a slap drops a coin, however soon it comes" {
  tab = open_with_spinning_moon()
  press_for(tab, 110, 0, 0ms)
  wait(100ms)
  press_for(tab, -110, 0, 0ms)
  expect states_of(tab)[0] == "flat" and listed(tab)[1..] == ["Moon, settling on wood"]
}

type Gesture = tap | hold | drag

// The mouse slaps a spinning Moon at (104, y), and later a finger presses some way from there.
fn slap_and_press(tab: BrowserTab, y: F64, gap: Duration, away: (F64, F64), gesture: Gesture) {
  for key in ["c", "s"] { tab.press(key) }
  press_for(tab, 104, y, 0ms)
  expect states_of(tab) == ["flat"]
  wait(gap)
  (left, top) = pixel_of(tab, 104.0 + away.0, y + away.1)
  tab.finger_down(coins, left, top)
  if gesture != :tap { wait(500ms) }
  if gesture == :drag { tab.finger_move(coins, left - 90.0, top) }
  tab.finger_up()
}

test "a press throws nothing just when it's within 0.4 s and 10 mm of a slap, at either pace" {
  set_time_limit(240s)
  tab = open_counter()
  tab.click("Stone")
  if each(false, true) { tab.click("Slow motion") }

  // Once the coin is flat it lies under the first of these, and well clear of the second.
  for (y, kept) in [(0.0, 0), (-35.0, 1)] {
    for gesture in Gesture.all {
      slap_and_press(tab, y, 390ms, (0.0, 0.0), gesture)
      expect states_of(tab) == ["flat"]
    }

    for away in [(9.5, 0.0), (0.0, -9.5), (-6.7, 6.7)] {
      slap_and_press(tab, y, 0ms, away, :tap)
      expect states_of(tab) == ["flat"]
    }

    for (gap, away, gesture, state) in [
      (410ms, (0.0, 0.0), Gesture.hold, "spinning"),
      (0ms, (10.5, 0.0), Gesture.drag, "rolling"),
      (0ms, (0.0, -10.5), Gesture.tap, "settling"),
      (0ms, (-7.5, -7.5), Gesture.tap, "settling"),
    ] {
      slap_and_press(tab, y, gap, away, gesture)
      expect states_of(tab) == List<Text>.filled(kept, "flat") + [state]
    }
  }
}

test "each slap has its own 0.4 s, which no other press shortens or lengthens" {
  set_time_limit(120s)
  tab = open_counter()
  for step in ["Clear", "Wood", "Spin", "Stone", "Spin"] { tab.click(step) }
  press_for(tab, -104, 0, 0ms)
  wait(150ms)
  press_for(tab, 104, 0, 0ms)
  wait(150ms)
  for x in [-104.0, 104.0] { press_for(tab, x, 0, 0ms) }
  expect states_of(tab) == ["flat", "flat"]
  wait(150ms)
  for x in [-104.0, 104.0] { press_for(tab, x, 0, 0ms) }
  expect states_of(tab)[0] == "flat" and listed(tab)[1..] == ["Moon, settling on wood"]
}

// Spins Moons at these depths, in this order. Both are held at once, or the second press would
// slap the first coin.
fn spin_two(tab: BrowserTab, first: F64, second: F64) {
  tab.press("c")
  for i, y in [first, second] {
    (left, top) = pixel_of(tab, 0, y)
    tab.finger_down(coins, left, top, finger: i + 1)
  }

  wait(600ms)
  for finger in [1, 2] { tab.finger_up(finger: finger) }
}

test "a touch between two spinning Moons slaps the nearer, whichever was spun first" {
  set_time_limit(120s)
  tab = open_counter()
  for (first, second) in [(0.0, 45.0), (45.0, 0.0)] {
    for (share, older, newer) in [(0.4, "flat", "spinning"), (0.6, "spinning", "flat")] {
      spin_two(tab, first, second)

      // An upright Moon's middle is drawn over the counter 17 mm behind its foot.
      press_for(tab, 0, first + share * (second - first) - 17.1, 0ms)
      expect states_of(tab) == [older, newer]

      // Otherwise the next press would be part of this slap.
      wait(600ms)
    }
  }
}

test "the second tap can slap another moving coin, and the third then throws nothing" {
  tab = open_counter()
  spin_two(tab, 45, 0)
  for moving in [1, 0, 0] {
    press_for(tab, 0, 5, 0ms)
    expect states_of(tab).size == 2 and states_of(tab).count(state => state != "flat") == moving
    wait(if moving == 1 { 100ms } else { 350ms })
  }
}

test "a coin that a key has slapped can be picked up at once" {
  tab = open_with_spinning_moon()
  tab.press(each("x", "shift+x"))
  press_for(tab, 110, 0, 0ms)
  expect listed(tab) == ["Moon, settling on stone"]
}
