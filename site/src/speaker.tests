import test_tabs { BrowserTab, wait }
import ./helpers { color_over, design, ledger_rows, open_counter, press_for, roll_right }
import ./rules/plane { point, radians, toward }
import ./rules/surface { Surface }
import ./sound/cue { Whir }
import ./rules/samples { moon }
import ./views { View, close_up_view, coins, counter_view }

type QuietSpeaker {}

QuietSpeaker is Speaker {
  fn play(self, _cue: Cue) {}
}

with test_tabs, Speaker = QuietSpeaker {}

fn last_cue() -> Cue {
  Speaker.play.calls.last()?.args.cue else panic("nothing was played")
}

test "the whir is at the spark that's drawn, and ends with a slap" {
  tab = open_counter()
  press_for(tab, 110, -50, 0ms)
  for _ in 0..4 {
    wait(200ms)
    [whir] = last_cue().whirs else panic("one coin is moving")
    expect whir.source.kind == moon and whir.source.surface == :stone
    reach = toward(radians(whir.contact)) * (22.0 * whir.tilt.cos())

    // The spark is white at its heart and blue around that, and the coin is gray.
    glow = color_over(tab, 111.3 + reach.x, reach.y - 50.0)
    opposite = color_over(tab, 111.3 - reach.x, -reach.y - 50.0)
    expect glow.b > glow.r + 60 and opposite.b < opposite.r + 60
  }

  press_for(tab, 110, -55, 0ms)
  wait(200ms)
  expect last_cue().whirs.is_empty()
  heard = Speaker.play.calls.flat_map(call => call.args.cue.blows.map(blow => blow.cause))
  expect heard == [:flicked, :slapped]
}

test "a Moon that's hit over a seam whirs, lies and sets its record on the other side" {
  set_time_limit(120s)
  tab = open_counter()
  tab.click("Clear")
  press_for(tab, 20, 0, 0ms)
  wait(1s)
  tab.click("Minnow")
  roll_right(tab, -13, 100)
  for slab in [Surface.glass, :stone] {
    wait(200ms)
    expect last_cue().whirs[0].source.surface == slab
  }

  tab.press("shift+x")
  wait(7s)
  expect ledger_rows(tab)[5] == "Moon – – 7.7 s"

  // It lies at 77 mm, and reaches 22 mm to either side.
  expect [52.0, 58.0, 96.0, 103.0].map(x => color_over(tab, x, 0).a == 255)
    == [false, true, true, false]
}

test "a trial that's out sounds and looks as it did, whatever is done in the mint" {
  tab = open_counter()
  for step in ["Clear", "Mint"] { tab.click(step) }
  press_for(tab, 110, -50, 0ms)
  design(tab, 20, 12, "copper", "7 sides")
  wait(200ms)
  expect last_cue().whirs.map(whir => whir.source.kind.design) == [moon.design]

  // It's still gray, and still reaches 18 mm from its center.
  tab.press("x")
  rim = color_over(tab, 128, -52)
  expect rim.a == 255 and rim.r <= rim.b
}

fn open_with_sol(is_phone: Bool) -> BrowserTab {
  tab = open_counter()
  if is_phone { tab.resize(390, 800, pixel_ratio: 3.0) }
  wait(200ms)
  tab.press("c")
  tab.click("Sol")
  tab
}

// The Sol is at the view's center. Nothing on it is white or blue, and the spark's white heart is
// about a millimeter across.
fn expect_spark(view: View, whir: Whir) {
  reach = toward(radians(whir.contact)) * (19.0 * whir.tilt.cos())
  heart = view.color_over(reach)
  expect heart.r > 220 and heart.b > 240
  for side in [point(1, 0), point(0, 1), point(-1, 0), point(0, -1)] {
    beside = view.pixel(reach) + side * (1.3 * view.scale)
    glow = view.tab.color_at(view.canvas, beside.x, beside.y)
    expect glow.b > glow.r
  }
}

test "each whir is at its own spark, on the counter and in the close-up, even on a phone" {
  set_time_limit(120s)
  is_turned = each(false, true)
  tab = open_with_sol(is_turned)
  view = counter_view(tab, is_phone: is_turned)
  centers = [point(0.25, 0.3), point(0.75, 0.7)].map(share => share * view.center * 2)
  for center in centers {
    tab.finger_down(coins, center.x, center.y)
    tab.finger_up()
  }

  for _ in 0..8 {
    wait(200ms)
    whirs = last_cue().whirs
    expect whirs.map(whir => whir.source.surface) == [:wood, :stone]
    for i, center in centers {
      expect_spark(View { ..view, center }, whirs[i])
      expect whirs[i].source.pan.is_near((center.x - view.center.x) / view.scale / 156.0, 0.01)
    }

    expect_spark(close_up_view(tab), whirs[1])
  }
}

test "on a phone, a coin at the top right is heard on the right" {
  tab = open_with_sol(true)
  tab.finger_down(coins, 300.0, 70.0)
  tab.finger_up()
  wait(400ms)
  [whir] = last_cue().whirs else panic("one coin is moving")
  expect whir.source.surface == :wood and whir.source.pan > 0.3
}

test "the close-up's spark stays at the whir as a coin spins or rolls, and a phone is turned" {
  set_time_limit(120s)
  tab = open_with_sol(each(false, true))
  for key in ["s", "r"] {
    tab.press(key)
    for frame in 0..6 {
      if frame == 2 { tab.resize(800, 390, pixel_ratio: 3.0) }
      if frame == 4 { tab.resize(390, 800, pixel_ratio: 3.0) }
      wait(200ms)
      whir = last_cue().whirs.last() else panic("a coin is moving")
      expect_spark(close_up_view(tab), whir)
    }
  }
}

test "the switches silence the whir and slow it down" {
  tab = open_counter()
  press_for(tab, 110, -50, 0ms)
  tab.click("Sound")
  wait(400ms)
  expect last_cue() == Cue {}
  tab.click("Sound")
  tab.click("Slow motion")
  wait(400ms)
  expect last_cue().whirs.size == 1 and last_cue().pace == 0.2
}

test "a still counter stops taking frames" {
  _tab = open_counter()
  wait(3s)
  frames = Speaker.play.calls.size
  wait(3s)
  expect Speaker.play.calls.size == frames
}
