// These tests time the taps in the synthesizer's samples against the contact points on the counter.
import ../rules/coin { Coin, Flick }
import ../rules/counter { Counter }
import ../rules/currency { Kind, first_six }
import ../rules/motion { Bearing, Percent, Throw, Turn }
import ../rules/plane { point }
import ../rules/surface { Surface }
import ./cue { Cue }
import ./synth { Synth }
import ../rules/samples { assorted, briefest, grandest, minnow, moon, sol, tide }

const samples_a_millisecond = 48

// Its times are in milliseconds.
data Recording {
  frame: Int,
  samples: List<F64> = [],
  // How far the counter is turned on the screen.
  yaw: Bearing = 0,
  // When the contact point passed the viewer, and when a knock made it jump.
  passes: List<Int> = [],
  swings: List<Int> = [],
  // When the coin fell flat.
  stops: List<Int> = [],
  // In laps a second.
  fastest: F64 = 0.0,
}

// Notes what a coin did in the tick that has just taken `slowness` milliseconds.
fn Recording.watch(edit self, before: Coin, after: Coin, now: Int, slowness: Int) {
  step = after.motion.turn.sign * after.motion.whirl
  to_front = full_lap / 4 - (before.motion.contact + @yaw) % full_lap
  if (to_front > 0) != (to_front > step) {
    @passes.push(now - slowness + slowness * to_front / step)
  }

  if after.motion.contact != (before.motion.contact + step).floor_mod(full_lap) {
    @swings.push(now)
  }

  if before.is_moving() and not after.is_moving() { @stops.push(now) }
  @fastest = max(@fastest, after.motion.laps_a_second())
}

// Plays until the coins are flat, with a cue every `frame` milliseconds. The chimes and the clicks
// of the ridges are left out, since they'd be taken for taps. With `only`, just that coin is heard
// and watched. Every `turn_time` milliseconds, the counter is turned as on a phone, or back.
fn record(
  flicks: [Flick],
  frame: Int = 16,
  slowness: Int = 1,
  only: Int? = none,
  stated_rate: F64 = 48_000.0,
  turn_time: Int? = none,
) -> Recording {
  var counter = Counter(), synth = Synth(stated_rate), recording = Recording { frame }, now = 0
  var block = List.filled(2 * samples_a_millisecond, F32(0.0))
  for flick in flicks { _ = counter.flick(flick) }
  while not counter.is_still() {
    if now % frame == 0 {
      if turn_time is some(time) { recording.yaw = now / time % 2 * full_lap / 4 }
      var cue = Cue(counter.coins, [], 1.0 / F64(slowness), recording.yaw)
      cue.whirs.retain(whir => only is none or only == whir.source.id)
      for edit whir in cue.whirs { whir.rim_rate = 0.0 }
      synth.hear(cue)
    }

    synth.fill(edit block)
    for pair in block.chunks(2) { recording.samples.push(pair.sum(unsqueezed)) }
    now += 1
    if now % slowness != 0 { continue }
    before = copy counter.coins
    counter.advance(1)
    for i, coin in counter.coins {
      if only is none or only == coin.id { recording.watch(before[i], coin, now, slowness) }
    }
  }

  recording
}

// What a sample was before the synthesizer kept it from clipping.
fn unsqueezed(sample: F32) -> F64 { F64(sample) / (1.0 - F64(sample).powi(2)).sqrt() }

const memory = 24

// Takes out whatever can be foretold from the last `memory` samples, by Burg's method. That's the
// ringing of the coin and the slab, so what's left is what shook them.
fn without_ringing(samples: [F64]) -> List<F64> {
  var ahead: List<F64> = copy samples, behind: List<F64> = copy samples
  for _ in 0..memory {
    var alike = 0.0, total = 1e-30
    for i in 1..ahead.size {
      alike += 2.0 * ahead[i] * behind[i - 1]
      total += ahead[i] * ahead[i] + behind[i - 1] * behind[i - 1]
    }

    share = alike / total
    for i in 1..ahead.size {
      (ahead[i - 1], behind[i - 1]) =
        (ahead[i] - share * behind[i - 1], behind[i - 1] - share * ahead[i])
    }

    _ = ahead.pop()
  }

  ahead
}

// The milliseconds in which a jolt stands far out from the hiss. It listens 50 ms at a time, with
// 10 ms on each side, so that it learns the ring of a tap that's near either end.
fn Recording.taps(self) -> List<Int> {
  var taps = List<Int>()
  padded = List.filled(memory, 0.0) + @samples
  for start in 0..@samples.size by 2400 {
    first = max(0, start - 480)
    jolts = without_ringing(padded[first..min(start + 2880, padded.size)])
    usual = jolts.sum(jolt => jolt.abs()) / F64(jolts.size)

    // A little of each tap's ring is left, so the next has to stand out from that too.
    var echo = 0.0
    for i, jolt in jolts {
      is_tap = jolt > max(15.0 * usual, 2.0 * echo)
      if is_tap and start <= first + i < start + 2400 {
        taps.push((first + i) / samples_a_millisecond)
      }

      echo = max(jolt.abs(), 0.995 * echo)
    }
  }

  taps
}

// Pairs each tap with one pass, and returns the times of those that are left over. The fastest laps
// take just over 6 ms, so at the usual tolerance a tap can't be paired with the wrong lap.
fn Recording.strays(self, tolerance: Int = 3) -> List<Int> {
  var taps = @taps(), unheard = List<Int>()
  for pass in @passes {
    match taps.find_where(tap => (tap - pass).abs() <= tolerance) {
      some(i) => _ = taps.remove(i)
      none => unheard.push(pass)
    }
  }

  // A tap can't come late if its coin has stopped by then.
  unheard.retain(pass => not @stops.any(stop => 0 <= stop - pass <= tolerance))

  // The voice learns of a stop at the next frame, and then takes 6 ms to fade.
  taps.retain(tap => not @stops.any(stop => stop - tolerance <= tap <= stop.round_up(@frame) + 6))

  // Neither the picture nor the sound shows a knock until the next frame.
  (unheard + taps).filter(stray => {
    not @swings.any(swing => swing <= stray <= swing.round_up(@frame))
  })
}

test "a dropped or spun coin taps once for each lap, right through its last shiver" {
  set_time_limit(120s)
  (kind, slab, throw) = (each(assorted), each(Surface.all), each(Throw.drop, Throw.spin))
  recording =
    record([Flick { kind, place: slab.center(), throw, strength: 80, turn: each(Turn.all) }])
  expect recording.passes.size > 60 and recording.fastest > 100.0
  expect recording.strays() == []
}

test "the taps keep time at 30 and 120 frames a second, and in slow motion" {
  set_time_limit(120s)
  flick = Flick {
    kind: each(minnow, moon),
    place: Surface.wood.center(),
    throw: :spin,
    strength: 0,
  }

  recording = record([flick], frame: each(8, 33), slowness: each(1, 5))
  expect recording.passes.size > 60 and recording.strays() == []
}

// In slow motion the counter moves only every 5 ms. With few frames as well, a tap can be 4 ms out,
// as one of a Sol's is.
test "the briefest and the grandest designs tap in time at either frame rate and either pace" {
  set_time_limit(120s)
  (kind, frame, slowness) = (each(briefest, grandest), each(8, 33), each(1, 5))
  flick = Flick { kind, place: Surface.wood.center(), throw: :spin, strength: 0 }
  recording = record([flick], frame: frame, slowness: slowness)
  tolerance = if (frame, slowness) == (33, 5) { 4 } else { 3 }
  expect recording.passes.size > 60 and recording.strays(tolerance: tolerance) == []
}

test "a rolling coin's taps stay with its contact point over the seams and off the rails" {
  set_time_limit(120s)
  (kind, slab, turn) = (each(assorted), each(Surface.all), each(Turn.all))
  recording = record([Flick { kind, place: slab.center(), throw: :roll, strength: 80, turn }])
  expect recording.passes.size > 60 and not recording.swings.is_empty()
  expect recording.strays() == []
}

test "a coin that's hit over a seam still taps at its contact point" {
  set_time_limit(120s)
  (kind, throw) = (each(assorted), each(Throw.drop, Throw.spin))
  target = Flick { kind, place: point(48, 0), throw, strength: 0 }
  roller = Flick { kind: minnow, place: point(10, 0), throw: :roll, strength: 100 }
  recording = record([target, roller], only: 0)
  expect recording.passes.size > 60 and recording.swings.is_empty()
  expect recording.strays() == []
}

test "the taps keep time on a sound card whose clock is a thousandth fast or slow" {
  set_time_limit(120s)
  flick = Flick { kind: moon, place: point(0, 0), throw: :spin, strength: 100 }
  recording = record([flick], stated_rate: each(47_952.0, 48_048.0))

  // If the voice didn't steer, it would end this twenty milliseconds out.
  expect recording.stops[0] > 20_000
  expect recording.strays() == []
}

test "the taps stay on the viewer's side each time that a phone is turned" {
  flick = Flick { kind: sol, place: point(0, 0), throw: :drop, strength: 0, turn: each(Turn.all) }
  recording = record([flick], turn_time: 700)
  expect recording.passes.size > 60 and recording.strays() == []
}

// Twelve coins of every kind and throw, which start in a huddle.
fn counterful() -> List<Flick> {
  List.filled_by(12, i => Flick {
    kind: first_six[i / 2],
    place: point(F64(i % 4) * 45.0 - 90.0, F64(i / 4) * 45.0 - 45.0),
    throw: Throw.all[i % 3],
    strength: 9 * i,
    heading: F64(i),
    turn: Turn.all[i % 2],
  })
}

test "each of twelve colliding coins taps at its own contact point" {
  set_time_limit(120s)
  id = each(0..12)
  recording = record(counterful(), only: id)
  expect recording.passes.size > 60
  expect recording.swings.is_empty() == (counterful()[id].throw != :roll)
  expect recording.strays() == []
}

// Taps that land together can't be told apart, so each coin is timed alone, and this
// carries those timings over to a mix.
test "twelve coins at once sound just as each does alone, added up" {
  set_time_limit(120s)
  var rest = record(counterful()).samples
  expect rest.any(sample => sample > 0.5)
  for id in 0..12 {
    for i, sample in record(counterful(), only: id).samples { rest[i] -= sample }
  }

  expect rest.all(sample => sample.abs() < 0.0001)
}

test "any flick taps once for each lap, to within 8 ms" (
  kind: Kind,
  x: i8,
  y: i8,
  throw: Throw,
  strength: Percent,
  heading: u8,
  turn: Turn,
) {
  set_time_limit(120s)
  place = point(F64(x) * 1.3, F64(y))
  recording = record([Flick { kind, place, throw, strength, heading: F64(heading), turn }])
  expect recording.strays(tolerance: 8) == []
}

// Its whirl soars and then levels off, so the voice overshoots for a frame.
test "a roll that topples all at once after six knocks is still within 4 ms" {
  place = point(-94.9, -32)
  recording = record([Flick { kind: minnow, place, throw: :roll, strength: 100, heading: 237.0 }])
  expect recording.swings.size == 6 and recording.strays(tolerance: 4) == []
}

test "a coin that's rolled along the back rail skips off it, with one tap for each arc" {
  place = point(-58.5, -68)
  flick = Flick {
    kind: tide,
    place,
    throw: :roll,
    strength: 0,
    heading: 245.0,
    turn: :counterclockwise,
  }

  recording = record([flick], frame: each(8, 16, 33))
  expect recording.swings.size == 9 and recording.taps().count(tap => tap < 1400) == 9
  expect recording.strays() == []
}

test "the ridges click as often as the rim that's drawn brings one to the counter" {
  (kind, throw) = (each(assorted), each(Throw.all))
  var counter = Counter(), block = List.filled(2 * samples_a_millisecond, F32(0.0)), clicks = 0.0
  _ = counter.flick(Flick { kind, place: Surface.wood.center(), throw, strength: 0 })
  var voice = Voice(Cue(counter.coins, [], 1.0, 0).whirs[0], 1.0, 48_000.0)
  while Cue(counter.coins, [], 1.0, 0).whirs.first() is some(whir) {
    if whir.age % 16 == 0 { voice.follow(whir, 1.0) }
    voice.sound(edit block)
    clicks += voice.bump_rate / 1000.0
    counter.advance(1)
  }

  bumps = counter.coins[0].rolled / tau * F64(kind.design.edge.bumps)
  expect clicks.is_near(bumps, 0.04 * bumps)
}
