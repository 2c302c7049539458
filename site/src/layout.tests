// Where the counter and the buttons are, in windows of many shapes.
import test_tabs { BrowserTab, css, wait }
import ./helpers { listed, open_counter, strike_as, tray_names }
import ./views { coins }

with test_tabs

test "the page fits a phone, a tablet and a laptop" {
  tab = open_counter()
  for width in [320, 620, 980] {
    tab.resize(width, 800)
    expect not tab.overflows_horizontally(css("html"))
  }
}

// A finger on the counter flicks a coin, so it needs somewhere else to scroll by.
test "in any window the whole counter can be seen at once, with a finger's room to spare" {
  set_time_limit(120s)
  tab = open_counter()
  for width in [320, 600, 844, 1920] {
    for height in [340, 500, 800] {
      tab.resize(width, height)
      box = tab.bounding_box(coins)
      expect box.height <= F64(height - 44)
      expect box.width > 0.5 * F64(width) or box.height > 0.7 * F64(height)
    }
  }
}

test "on a phone the counter is turned, with its wood at the top" {
  tab = open_counter()
  tab.resize(390, 800, pixel_ratio: 3.0)
  wait(200ms)
  for (x, y) in [(300.0, 70.0), (60.0, 470.0)] {
    tab.finger_down(coins, x, y)
    tab.finger_up()
    expect tab.color_at(coins, x, y - 15.0).a == 255
  }

  expect listed(tab)[3..] == ["Moon, settling on wood", "Moon, settling on stone"]
}

test "six coins with the widest names make the counter no smaller, and the page no wider" {
  set_time_limit(240s)
  tab = open_counter()
  windows = [(320, 600), (620, 800), (844, 340), (1280, 720)]
  before = windows.map(((width, height)) => {
    tab.resize(width, height)
    tab.bounding_box(coins).width
  })

  for i in 0..6 { strike_as(tab, "WWWWWWWWWWW{i}") }
  tab.press("s")
  for i, (width, height) in windows {
    tab.resize(width, height)
    expect tray_names(tab).size == 12 and tab.bounding_box(coins).width == before[i]
    for part in ["html", ".tray", ".loupe h2"] { expect not tab.overflows_horizontally(css(part)) }
  }
}

// Where Spin, Roll and Drop are, measured from the top of the page however it's scrolled.
fn button_tops(tab: BrowserTab) -> List<F64> {
  top = tab.bounding_box(css("html")).y
  ["Spin", "Roll", "Drop"].map(button => tab.bounding_box(button).y - top)
}

test "in a window of 1280 by 800, the buttons stay in sight with one coin of one's own, or six" {
  set_time_limit(240s)
  tab = open_counter()
  tab.resize(1280, 800)
  for names in ["A", "B C D E F"] {
    for name in names.words() { strike_as(tab, name) }
    tab.reload()
    for button in ["Spin", "Roll", "Drop"] {
      box = tab.bounding_box(button)
      expect box.y >= 0.0 and box.y + box.height <= 800.0
    }

    expect button_tops(tab).all(top => top <= 713.0)
    expect tab.bounding_box(coins).width.is_near(896.8, 0.1)
  }

  expect tray_names(tab).size == 12
}

test "a full tray leaves the buttons where they were, and they're never far down the page" {
  set_time_limit(240s)
  tab = open_counter()

  // The last figure is the lowest that the buttons may be. Any lower, they'd take more scrolling to
  // reach than if the first six coins were above them.
  windows = [(320, 530, 725.0), (620, 800, 571.0), (844, 340, 555.0), (1920, 1080, 830.0)]
  before = windows.map(((width, height, _)) => {
    tab.resize(width, height)
    button_tops(tab)
  })

  for i in 0..6 { strike_as(tab, "WWWWWWWWWWW{i}") }
  for i, (width, height, lowest) in windows {
    tab.resize(width, height)
    expect tray_names(tab).size == 12 and button_tops(tab) == before[i]
    expect before[i].all(top => top <= lowest)
  }
}
