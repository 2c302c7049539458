import test_tabs { wait }
import ./helpers { color_over, open_counter, press_for }
import ./rules/plane { radians, toward }

type QuietSpeaker {}

QuietSpeaker is Speaker {
  fn play(self, _cue: Cue) {}
}

with test_tabs, Speaker = QuietSpeaker {}

fn last_cue() -> Cue {
  Speaker.play.calls.last()?.args.cue else panic("nothing was played")
}

test "the whir is at the spark that's drawn, and ends with a slap" {
  tab = open_counter()
  press_for(tab, 110, -50, 0ms)
  for _ in 0..4 {
    wait(200ms)
    [whir] = last_cue().whirs else panic("one coin is moving")
    expect whir.source.kind == :moon and whir.source.surface == :stone
    reach = toward(radians(whir.contact)) * (22.0 * whir.tilt.cos())

    // The spark is white at its heart and blue around that, and the coin is gray.
    glow = color_over(tab, 111.3 + reach.x, reach.y - 50.0)
    opposite = color_over(tab, 111.3 - reach.x, -reach.y - 50.0)
    expect glow.b > glow.r + 60 and opposite.b < opposite.r + 60
  }

  press_for(tab, 110, -55, 0ms)
  wait(200ms)
  expect last_cue().whirs.is_empty()
  heard = Speaker.play.calls.flat_map(call => call.args.cue.strikes.map(strike => strike.cause))
  expect heard == [:flicked, :slapped]
}

test "the switches silence the whir and slow it down" {
  tab = open_counter()
  press_for(tab, 110, -50, 0ms)
  tab.click("Sound")
  wait(400ms)
  expect last_cue() == Cue {}
  tab.click("Sound")
  tab.click("Slow motion")
  wait(400ms)
  expect last_cue().whirs.size == 1 and last_cue().pace == 0.2
}

test "a still counter stops taking frames" {
  _tab = open_counter()
  wait(3s)
  frames = Speaker.play.calls.size
  wait(3s)
  expect Speaker.play.calls.size == frames
}
