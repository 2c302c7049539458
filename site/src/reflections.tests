import test_tabs { BrowserTab, TestColor }
import ./helpers { color_over, open_counter, press_for }

with test_tabs

// How much of a Moon's silver a color has, from 0 to 1. A shadow is black, and so has none.
fn silver_in(color: TestColor) -> F64 { F64(color.b * color.a) / 212.0 / 255.0 }

// The most silver that's seen at each place as a Moon starts to spin. It faces any way by luck, and
// may be edge on, so this tries several.
fn brightest(tab: BrowserTab, x: F64, y: F64, places: [(F64, F64)]) -> List<F64> {
  var most = List.filled(places.size, 0.0)
  for _ in 0..6 {
    tab.press("c")
    press_for(tab, x, y, 600ms)
    for i, place in places {
      most[i] = max(most[i], silver_in(color_over(tab, place.0, place.1)))
    }
  }

  most
}

test "a Moon at the front of the glass is reflected in it, and not in the rail or the cabinet" {
  set_time_limit(120s)
  seen = brightest(open_counter(), 0, 58, [(0.0, 75.0), (0.0, 81.0), (0.0, 84.0), (0.0, 89.0)])
  expect seen[0] > 0.1 and seen[1..] == [0.0, 0.0, 0.0]
}

test "where its reflection crosses onto the wood, it's no brighter than one that's all there" {
  set_time_limit(120s)
  tab = open_counter()
  on_wood = brightest(tab, -104, 0, [(-114.0, 17.0)])[0]
  expect brightest(tab, -45, 0, [(-55.0, 17.0)])[0].is_near(on_wood, 0.005) and on_wood > 0.03
}
