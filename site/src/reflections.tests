import test_tabs { BrowserTab, TestColor, wait }
import ./helpers { color_over, open_counter, press_for }
import ./rules/plane { Point, point }
import ./rules/surface { Surface }
import ./views { View, close_up_view, coins, counter_view }

with test_tabs

// How much of a Moon's silver a color has, from 0 to 1. A shadow is black, and so has none.
fn silver_in(color: TestColor) -> F64 { F64(color.b * color.a) / 212.0 / 255.0 }

// The most silver that's seen at each place as a Moon starts to spin. It faces any way by luck, and
// may be edge on, so this tries several.
fn brightest(tab: BrowserTab, x: F64, y: F64, places: [(F64, F64)]) -> List<F64> {
  var most = List.filled(places.size, 0.0)
  for _ in 0..6 {
    tab.press("c")
    press_for(tab, x, y, 600ms)
    for i, place in places {
      most[i] = max(most[i], silver_in(color_over(tab, place.0, place.1)))
    }
  }

  most
}

test "a Moon at the front of the glass is reflected in it, and not in the rail or the cabinet" {
  set_time_limit(120s)
  seen = brightest(open_counter(), 0, 58, [(0.0, 75.0), (0.0, 81.0), (0.0, 84.0), (0.0, 89.0)])
  expect seen[0] > 0.1 and seen[1..] == [0.0, 0.0, 0.0]
}

test "a reflection that crosses onto the wood is no brighter than one that's all there" {
  set_time_limit(120s)
  tab = open_counter()
  on_wood = brightest(tab, -104, 0, [(-114.0, 17.0)])[0]
  expect brightest(tab, -45, 0, [(-55.0, 17.0)])[0].is_near(on_wood, 0.005) and on_wood > 0.03
}

// Points in a Moon's reflection and clear of its shadow, in millimeters to the viewer's right of it
// and toward them. From 23 mm behind an edge, the third row is just behind the rail.
const probes: List<Point> = [15.0, 19.5, 21.8, 25.0].flat_map(y => [point(-8, y), point(8, y)])

// The slab that's seen at a place, as the viewer has it. The rail is 3 mm high, and so hides the
// nearest 2.3 mm of the slabs. The close-up has no rail.
fn slab_at(at: Point, is_phone: Bool, has_rail: Bool) -> Surface? {
  (along, front) = if is_phone { (at.y, 156.0) } else { (at.x, 82.0) }
  if at.y > front - (if has_rail { 2.3 } else { 0.0 }) { return none }
  if along < -52.0 { :wood } else if along < 52.0 { :glass } else { :stone }
}

// Starts a lone coin rolling to the viewer's right, from the center of a view of the counter.
fn roll(view: View, coin: Str) {
  View { tab, center, .. } = view
  tab.press("c")
  tab.click(coin)
  tab.point_at(coins, center.x, center.y)
  tab.pointer_down()
  tab.point_at(coins, center.x + 40.0, center.y)
  tab.pointer_up()
}

// Rolls Moons until one leans toward the viewer, which puts its foot 4 mm back and leaves the
// counter bare in front. No time passes, so it then has the same pose wherever it is.
fn stand_moon(view: View) {
  for _ in 0..30 {
    roll(view, "Moon")
    if view.color_over(point(0, 4)).a < 200 { return }
  }

  panic("no Moon leaned forward")
}

// The silver at each probe on the counter, and then at each in the close-up.
fn silver_at_probes(view: View) -> List<F64> {
  [view, close_up_view(view.tab)].flat_map(seen => probes.map(at => silver_in(seen.color_over(at))))
}

// How opaque a Moon's reflection is. A flat Minnow reaches no probe, so it shows what's beneath.
fn reflection(view: View) -> List<F64> {
  roll(view, "Minnow")
  view.tab.press("x")
  bare = silver_at_probes(view)
  stand_moon(view)
  lit = silver_at_probes(view)
  List.filled_by(bare.size, i => (lit[i] - bare[i]) / (1.0 - bare[i]))
}

test "each part of a reflection is as its own slab makes it, in every view, and none is off them" {
  set_time_limit(240s)
  is_phone = each(false, true)
  tab = open_counter()
  if is_phone { tab.resize(390, 800, pixel_ratio: 3.0) }
  wait(200ms)
  view = counter_view(tab, is_phone: is_phone)
  along = if is_phone { point(0, 1) } else { point(1, 0) }
  mid_slab = [-104.0, 0.0, 104.0].map(x => reflection(view.around(along * x)))
  [wood, glass, stone] = mid_slab else panic("there are three")
  for i, faintest in wood { expect 0.02 < faintest < stone[i] < glass[i] }

  // These are at the front, and on each side of each seam.
  places: List<Point> = if is_phone {
    [point(0, 133), point(0, -75), point(-40, -50), point(-40, 34)]
  } else {
    [point(0, 59), point(-50, 0), point(-54, 59), point(50, 0), point(54, 59)]
  }

  for at in places {
    for i, opacity in reflection(view.around(at)) {
      match slab_at(at + probes[i % probes.size], is_phone, i < probes.size) {
        some(slab) => expect opacity.is_near(mid_slab[Int(slab)][i], 0.012)
        none => expect opacity == 0.0
      }
    }
  }
}
