import test_tabs { BrowserTab, css, wait }
import ./helpers { Readout, open_counter, press_for, readout, roll_right }

with test_tabs

fn states(tab: BrowserTab) -> List<Text> { tab.texts(css(".loupe [aria-current=true]")) }

fn chart_line(tab: BrowserTab, name: Str) -> List<(F64, F64)> {
  points = tab.attribute(css("polyline.{name}"), "points") else panic("there's no line")
  points.words().list().map(pair => {
    [x, y] = pair.split(',').list().filter_map(part => part.to_float()) else panic("not a point")
    (x, y)
  })
}

test "the figures and the chart follow a dropped coin to its rest" {
  tab = open_counter()
  press_for(tab, -125, 55, 0ms)

  // At 40° a Moon makes √(27000 / 22 / 40) laps a second, and its face turns at 1 - cos 40° of
  // that.
  expect readout(tab) is Readout {
    laps: "5.5 laps/s",
    turns: "1.30 turns/s",
    tilt: "40.0°",
    speed: "0 mm/s",
    time: "0.0 s",
  }

  expect states(tab) == ["settling"] and tab.is_visible("Moon, settling on wood")
  wait(7s)
  expect readout(tab)
    is Readout { laps: "0.0 laps/s", turns: "0.00 turns/s", tilt: "0.0°", speed: "0 mm/s", .. }
  expect states(tab) == ["flat"]

  // On the chart 6 a second is at 50.7, 1.2 at 71.6, and anything over 30 is above 30.
  (laps, turns) = (chart_line(tab, "laps"), chart_line(tab, "turns"))
  expect laps[0].1.is_near(50.7, 1.0) and laps[laps.size - 1].1 < 30.0
  expect turns[0].1.is_near(71.6, 4.0) and turns[turns.size - 1].1 == 104.0

  // Working out its fall apart from this program gives 5.26 seconds.
  expect readout(tab).time == "5.2 s" and tab.texts(css(".span")) == ["10 s"]
  expect laps[laps.size - 1].0.is_near(26.0 + 240.0 * 5.2 / 10.0, 5.0)
}

test "exactly one state is marked, for the coin that was flicked last" {
  tab = open_counter()
  tab.click("Spin")
  expect states(tab) == ["spinning"]
  expect readout(tab) is Readout { tilt: "90.0°", speed: "18 mm/s", .. }
  tab.click("Roll")
  expect states(tab) == ["rolling"]
  expect readout(tab) is Readout { tilt: "79.0°", speed: "260 mm/s", .. }
  tab.click("Clear")
  expect states(tab).is_empty() and tab.is_visible("No coin to watch")
}

test "the close-up shows the speed of a coin that's hit, and the state that it was in" {
  tab = open_counter()
  tab.click("Clear")
  roll_right(tab, -74, 100)
  press_for(tab, -30, 0, 0ms)
  wait(200ms)

  // It set off at 170 mm/s, and loses 0.3% in each of 199 milliseconds.
  expect readout(tab) is Readout { speed: "93 mm/s", time: "0.2 s", .. }
  expect states(tab) == ["settling"]
}

test "slow motion runs at a fifth of the pace, and a hidden tab pauses" {
  tab = open_counter()
  tab.click("Slow motion")
  tab.click("Spin")
  wait(3200ms)
  expect readout(tab).time == "0.6 s"
  tab.hide()
  wait(1h)
  tab.show()
  wait(400ms)
  expect readout(tab).time == "0.7 s"
}
