import test_tabs { css, wait }
import ./helpers { listed, open_counter }
import ./views { coins }

with test_tabs

test "the page says that sound waits for a touch, until there's been one" {
  tab = open_counter()
  expect tab.is_visible("Sound starts at your first touch.")
  tab.click("Spin")
  wait(400ms)
  expect not tab.is_visible("Sound starts at your first touch.") and tab.is_checked("Sound")
}

test "the page fits a phone, a tablet and a laptop" {
  tab = open_counter()
  for width in [320, 620, 980] {
    tab.resize(width, 800)
    expect not tab.overflows_horizontally(css("html"))
  }
}

// A finger on the counter flicks a coin, so it needs somewhere else to scroll by.
test "in any window the whole counter can be seen at once, with a finger's room to spare" {
  set_time_limit(120s)
  tab = open_counter()
  for width in [320, 600, 844, 1920] {
    for height in [340, 500, 800] {
      tab.resize(width, height)
      box = tab.bounding_box(coins)
      expect box.height <= F64(height - 44)
      expect box.width > 0.5 * F64(width) or box.height > 0.7 * F64(height)
    }
  }
}

test "on a phone the counter is turned, with its wood at the top" {
  tab = open_counter()
  tab.resize(390, 800, pixel_ratio: 3.0)
  wait(200ms)
  for (x, y) in [(300.0, 70.0), (60.0, 470.0)] {
    tab.finger_down(coins, x, y)
    tab.finger_up()
    expect tab.color_at(coins, x, y - 15.0).a == 255
  }

  expect listed(tab)[3..] == ["Moon, settling on wood", "Moon, settling on stone"]
}

test "clicking and typing at random breaks nothing" {
  set_time_limit(240s)
  open_counter().run_random_steps(25)
}
