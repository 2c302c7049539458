import test_tabs { BrowserTab, css, open_blank_tab, wait }
import ./helpers {
  color_over, complaint, design, has_no_record, listed, open_counter, point_over, press_for,
  readout, settings, states_of, tallied,
}
import ./views { coins }

with test_tabs

const moons = "44 mm, 3.2 mm, silver, milled, moon, 50, no hole, 2,241 Hz"
const too_shrill = "It rings above 8,000 Hz, which is too shrill to try or strike."

test "the mint starts from the chosen coin, and starts again when another is chosen" {
  tab = open_counter()
  expect not tab.is_visible("The mint")
  tab.click("Mint")
  expect settings(tab) == moons and tab.value("Name") == ""
  tab.type("Name", "Groat")
  tab.type("Value", "7")
  tab.click(css(".tray [aria-label=Compass]"))
  expect settings(tab) == "32 mm, 2.0 mm, bronze, smooth, compass, 5, hole, 3,459 Hz"
  expect tab.value("Name") == ""
}

test "closing the mint discards the design, and gives the focus back" {
  tab = open_counter()
  tab.click("Mint")
  design(tab, 20, 12, "tin", "7 sides")
  tab.type("Name", "Groat")
  expect settings(tab) == "20 mm, 1.2 mm, tin, faceted, moon, 50, no hole, 3,795 Hz"
  tab.click("Close the mint")
  expect not tab.is_visible("The mint") and tab.is_focused("Mint")
  tab.click("Mint")
  expect settings(tab) == moons and tab.value("Name") == ""
}

test "the mint offers just the sizes, metals, edges, emblems and values that are allowed" {
  tab = open_counter()
  tab.click("Mint")
  var sizes = List<Text>()
  for (i, slider) in [(0, "Diameter"), (1, "Thickness")] {
    for key in ["home", "right", "end"] {
      tab.press_in(slider, key)
      sizes.push(tab.texts(css(".mint b"))[i])
    }
  }

  expect sizes == ["20 mm", "22 mm", "50 mm", "1.2 mm", "1.4 mm", "4.0 mm"]
  expect tab.count(css(".mint option")) == 6 + 5 + 6 + 99
}

test "the mint says when a design is too shrill, and only then" {
  tab = open_counter()
  tab.click("Mint")
  design(tab, 24, 34, "silver", "90 ridges")
  expect settings(tab).ends_with("8,005 Hz") and complaint(tab) == too_shrill
  design(tab, 24, 26, "bronze", "90 ridges")
  expect settings(tab).ends_with("7,994 Hz") and complaint(tab) == ""
}

fn open_mint() -> BrowserTab {
  tab = open_counter()
  for step in ["Clear", "Mint"] { tab.click(step) }
  tab
}

test "a trial of the Moon's design runs as a Moon does, counts in the tally and sets no record" {
  set_time_limit(120s)
  tab = open_mint()
  tab.press("s")
  expect tab.texts(css(".loupe h2")) == ["Trial, spinning on glass"]
  wait(24s)
  expect readout(tab).time == "22.9 s" and tallied(tab) == 1 and has_no_record(tab)
}

test "one setting at a time changes the pitch and the run, and the keys work from each of them" {
  set_time_limit(240s)
  (field, choice, pitch, time) = each(
    ("Metal", "gold", "1,698 Hz", "20.6 s"),
    ("Diameter", "30", "4,822 Hz", "17.6 s"),
    ("Edge", "7 sides", "2,241 Hz", "16.8 s"),
    ("Value", "99", "2,241 Hz", "22.9 s"),
  )
  tab = open_mint()
  if field == "Value" { tab.click("Hole") }
  tab.type(field, choice)
  before = settings(tab)

  // Left to the browser, this S would choose silver or the smooth edge.
  tab.press_in(field, "s")
  expect settings(tab) == before and before.ends_with(pitch)
  wait(24s)
  expect readout(tab).time == time
}

test "a trial that's out stays as it was thrown, and is the same coin when it's picked up" {
  set_time_limit(240s)
  tab = open_mint()
  tab.press("s")
  design(tab, 20, 12, "tin", "7 sides")

  // By then its caption has faded too.
  wait(26s)
  expect readout(tab).time == "22.9 s"

  // From 40°, a coin of 44 mm makes 5.5 laps a second, and one of 20 mm makes 8.2.
  [x, y] = spot_on_glass(tab) else panic("a place has two numbers")
  press_for(tab, x, y, 0ms)
  expect listed(tab) == ["Trial, settling on glass"]
  expect readout(tab).laps == "5.5 laps/s"

  for step in ["Clear", "Wood"] { tab.click(step) }
  tab.press("s")
  var states = List<Text>()
  for _ in 0..16 {
    for state in states_of(tab) {
      if states.last() != state { states.push(state) }
    }

    wait(200ms)
  }

  expect states == ["spinning", "settling", "flat"] and readout(tab).time == "2.7 s"
}

// A place that's covered by the one coin on the glass, which has wandered a little as it spun.
fn spot_on_glass(tab: BrowserTab) -> List<F64> {
  places = [-20.0, 0.0, 20.0].flat_map(x => [-20.0, 0.0, 20.0].map(y => [x, y]))
  places.first_where(place => color_over(tab, place[0], place[1]).a == 255) else panic("no coin")
}

test "a trial under a finger stays as it was taken, even once the mint is closed" {
  tab = open_mint()
  tab.type("Diameter", "30")
  point_over(tab, 0, 0)
  tab.pointer_down()
  tab.press_in("Diameter", "end")
  tab.press_in("Close the mint", "enter")
  tab.pointer_up()
  expect listed(tab) == ["Trial, settling on glass"]
  expect readout(tab).laps == "6.7 laps/s"
  tab.press("s")
  expect listed(tab)[1..] == ["Moon, spinning on glass"]
}

test "each gesture, button and key throws a trial, unless it's too shrill" {
  set_time_limit(120s)
  tab = open_mint()
  for (gauge, metal, thrown) in [(34, "silver", 0), (26, "bronze", 12)] {
    design(tab, 24, gauge, metal, "90 ridges")
    for (x, time) in [(-130.0, 0ms), (130.0, 400ms)] { press_for(tab, x, 60, time) }
    point_over(tab, 100, -60)
    tab.pointer_down()
    point_over(tab, 140, -60)
    tab.pointer_up()
    for button in ["Spin", "Roll", "Drop"] { tab.click(button) }
    for key in ["s", "r", "d", "shift+s", "shift+r", "shift+d"] { tab.press(key) }
    expect listed(tab).count(coin => coin.starts_with("Trial, ")) == thrown
    expect (listed(tab) == ["The counter is empty"]) == (complaint(tab) == too_shrill)
  }

  tab.press("s")
  expect tab.is_visible("The counter is full of moving coins. Slap one, or let one settle.")
}

test "a flat coin can be picked up while the design is too shrill, and is still itself" {
  tab = open_counter()
  tab.click("Mint")
  design(tab, 24, 34, "silver", "90 ridges")
  press_for(tab, 106, 8, 0ms)
  expect listed(tab)[2..] == ["Sol, settling on stone"]
}

test "typing a name throws, clears and mutes nothing" {
  tab = open_counter()
  tab.click("Mint")
  before = listed(tab)
  tab.type("Name", " Écu d'or szmx")
  expect tab.value("Name") == " Écu d'or szmx" and listed(tab) == before
  expect tab.is_checked("Sound") and not tab.is_checked("Slow motion")
}

test "the counter, the buttons and all of the mint are in sight at once, even on a phone" {
  set_time_limit(240s)
  tab = open_blank_tab()
  tab.add_touch_screen()
  tab.set_reduced_motion(true)
  tab.visit("/")
  tab.set_frame_rate(5)
  for (width, height) in [(320, 530), (390, 664), (568, 320), (844, 340), (768, 950), (1280, 620)] {
    tab.resize(width, height)
    tab.tap("Mint")

    // It's at its tallest when it has something to complain of.
    tab.type("Diameter", "20")
    boxes =
      [coins, css(".mint"), css(".controls"), css(".segmented")].map(part => tab.bounding_box(part))
    for box in boxes {
      expect box.x > -1.0 and box.x + box.width < F64(width + 1)
      expect box.y > -1.0 and box.y + box.height < F64(height + 1)
    }

    expect max(boxes[0].width, boxes[0].height) > 220.0
    expect (boxes[0].height > boxes[0].width) == (width < 500)
    expect not tab.overflows_horizontally(css("html"))

    // Close may be just where Mint was, and a press there at once is ignored as a double press.
    wait(1s)
    tab.tap("Close the mint")
  }
}
