// These tests listen to the samples that come out while real coins move on a real counter.
import math { tau }
import ../rules/coin { Coin, Flick }
import ../rules/counter { Counter }
import ../rules/currency { Design, Kind, first_six }
import ../rules/motion { Throw, Turn, full_lap }
import ../rules/plane { point, radians, toward }
import ../rules/surface { Surface }
import ../rules/samples { assorted, grandest, shrillest, compass, minnow, moon, sol, tide }

type Studio { counter: Counter, synth: Synth, pace: F64 = 1.0, is_muted: Bool = false }

fn studio_with(
  kind: Kind,
  surface: Surface,
  throw: Throw = :drop,
  turn: Turn = :clockwise,
) -> Studio {
  var counter = Counter()
  _ = counter.flick(Flick { kind, place: surface.center(), throw, strength: 50, turn })
  Studio { counter, synth: Synth(48_000.0) }
}

// Plays frames of 20 ms, and returns their sound in mono.
fn Studio.record(edit self, frames: Int) -> List<F64> {
  var samples = List<F64>()
  var block = List.filled(2 * 960, F32(0.0))
  for _ in 0..frames {
    events = @counter.take_events()
    @synth.hear(if @is_muted { Cue {} } else { Cue(@counter.coins, events, @pace, 0) })
    for start in 0..block.size by 240 { @synth.fill(edit block[start..start + 240]) }
    for pair in block.chunks(2) { samples.push(F64(pair[0] + pair[1]) / 2.0) }
    @counter.advance((20.0 * @pace).to_int_clamped(0))
  }

  samples
}

fn peak(samples: [F64]) -> F64 { samples.map(sample => sample.abs()).max() else 0.0 }

fn loudness(samples: [F64]) -> F64 {
  (samples.sum(sample => sample * sample) / F64(samples.size)).sqrt()
}

// How often the sound crosses zero, which is higher for a brighter one.
fn brightness(samples: [F64]) -> Int {
  var crossings = 0
  for i in 1..samples.size {
    if samples[i - 1] * samples[i] < 0.0 { crossings += 1 }
  }

  crossings
}

// How much of the sound is at one pitch.
fn strength_at(samples: [F64], hertz: F64) -> F64 {
  var total = point(0, 0)
  for i, sample in samples { total += toward(tau * hertz * F64(i) / 48_000.0) * sample }
  total.length() / F64(samples.size)
}

// The times, in milliseconds, of the taps that stand out from the hiss.
fn taps_in(samples: [F64]) -> List<Int> {
  var taps = List<Int>()
  for i, sample in samples {
    if sample.abs() > 0.3 and i / 48 > (taps.last() else 0) + 10 { taps.push(i / 48) }
  }

  taps
}

// The ticks at which the contact point passes the front of the counter.
fn passes_of(take coin: Coin, ticks: Int) -> List<Int> {
  var passes = List<Int>()
  for tick in 0..ticks {
    before = toward(radians(coin.motion.contact))
    coin.tick()
    if before.y > 0.0 and before.x * radians(coin.motion.contact).cos() <= 0.0 { passes.push(tick) }
  }

  passes
}

test "a tap is heard each time that the contact point passes the front, at either pace" {
  slowness = each(1, 5)
  var studio = studio_with(compass, :stone, turn: each(Turn.all))
  studio.pace = 1.0 / F64(slowness)

  // In this time the coin goes from 7 laps a second to 25.
  passes = passes_of(studio.counter.coins[0], 4500)
  taps = taps_in(studio.record(225 * slowness))
  expect taps.size == passes.size and taps.size > 55
  for i, tap in taps { expect (tap - passes[i] * slowness).abs() <= 8 }
}

test "the whir sways to the side where the contact point is seen" {
  (yaw, right) = each((0, point(1, 0)), (full_lap / 4, point(0, -1)))
  var Studio { counter, synth, .. } = studio_with(sol, :glass, turn: each(Turn.all))
  var block = List.filled(2 * 240, F32(0.0))
  for _ in 0..200 {
    synth.hear(Cue(counter.coins, [], 0.2, yaw))
    synth.fill(edit block)
    side = toward(radians(counter.coins[0].motion.contact)).dot(right)
    lean = block.chunks(2).list().sum(pair => F64(pair[1].abs() - pair[0].abs()))
    if side.abs() > 0.2 { expect (lean > 0.0) == (side > 0.0) }
    counter.advance(1)
  }
}

test "the whir swells to the end, and then there's silence" {
  var studio = studio_with(each(assorted), each(Surface.all))
  _ = studio.counter.take_events()
  var samples = List<F64>()
  while not studio.counter.is_still() { samples += studio.record(1) }
  expect 0.01 < loudness(samples[..24_000]) < loudness(samples[samples.size - 24_000..])
  _ = studio.record(15)
  expect peak(studio.record(5)) == 0.0
  expect studio.synth.voices.is_empty() and studio.synth.chimes.is_empty()
}

test "a slap silences a coin in a fifth of a second, even the ring of its flick" {
  var studio = studio_with(moon, each(Surface.all), throw: each(Throw.all))
  expect peak(studio.record(3)) > 0.05
  studio.counter.slap(0)
  _ = studio.record(10)
  expect peak(studio.record(5)) == 0.0
}

test "switching the sound off, or clearing a coin away, silences even the ring of its flick" {
  var studio = studio_with(moon, :glass)
  expect peak(studio.record(3)) > 0.05
  if each(true, false) { studio.is_muted = true } else { studio.counter.pick_up(0) }
  _ = studio.record(1)
  expect peak(studio.record(5)) == 0.0
}

test "the whir stops when the cues do, and comes back with them" {
  var studio = studio_with(minnow, :glass)
  _ = studio.record(10)
  var block = List.filled(256, F32(0.0))
  for _ in 0..125 { studio.synth.fill(edit block) }
  expect block.all(sample => sample == 0.0)
  expect loudness(studio.record(20)) > 0.01
}

fn whir_on(kind: Kind, surface: Surface) -> List<F64> {
  var studio = studio_with(kind, surface)
  _ = studio.counter.take_events()
  studio.record(50)
}

test "wood sounds duller than glass or stone" {
  other = each(Surface.glass, Surface.stone)
  expect brightness(whir_on(sol, :wood)) < brightness(whir_on(sol, other))
}

test "a coin rings at the pitch that its size and metal give it" {
  // These are 0.253 × 0.0032 × 2680 / 0.022² / 2, and 0.253 × 0.002 × 3500 / 0.016² / 2, and so on.
  (kind, own, other) = each(
    (moon, 2241.5, 3459.0),
    (compass, 3459.0, 2241.5),
    (grandest, 2169.7, 3459.0),
    (shrillest, 7994.1, 2241.5),
  )
  sound = whir_on(kind, :wood)
  expect strength_at(sound, own) > 10.0 * strength_at(sound, other)
}

test "a name, an emblem, a hole and a value change nothing of a coin's sound" (looks: Kind) {
  Design { emblem, has_hole, value, .. } = looks.design
  altered = Kind { ..looks, design: Design { ..moon.design, emblem, has_hole, value } }
  var plain = studio_with(moon, :stone), other = studio_with(altered, :stone)
  expect other.record(5) == plain.record(5)
}

test "the ridges of a rolling coin buzz at the rate that they meet the counter" {
  var studio = studio_with(tide, :wood, throw: :roll)
  _ = studio.counter.take_events()
  sound = studio.record(12)

  // At 230 mm/s its 88 mm rim goes round 2.6 times a second, and its curve adds 0.1 to that.
  buzz = 36.0 * 2.7
  expect strength_at(sound, 2.0 * buzz) > 3.0 * strength_at(sound, 2.5 * buzz)
}

test "a counterful of colliding coins never clips, at any sample rate" {
  var studio = Studio { counter: Counter(), synth: Synth(each(8000.0, 44_100.0, 192_000.0)) }
  for i in 0..12 {
    flick = Flick { kind: first_six[i % 6], place: point(0, 0), throw: :roll, strength: 100 }
    _ = studio.counter.flick(Flick { ..flick, heading: F64(i) })
  }

  sound = studio.record(200)
  expect sound.all(sample => sample.abs() < 1.0) and loudness(sound) > 0.05
}

test "the knock of the wood stops when a coin rolls onto the glass" {
  var studio = studio_with(compass, :wood, throw: :roll)
  _ = studio.counter.take_events()
  on_wood = studio.record(10)
  _ = studio.record(4)
  on_glass = studio.record(10)
  expect studio.counter.coins[0].surface() == :glass
  knock = [175.0, 180.0, 185.0, 190.0, 195.0]
  expect knock.sum(hertz => strength_at(on_wood, hertz))
    > 5.0 * knock.sum(hertz => strength_at(on_glass, hertz))
}

// The next sample in mono, as it was before the synthesizer kept it from clipping.
fn next_sample(edit synth: Synth) -> F64 {
  var pair = List.filled(2, F32(0.0))
  synth.fill(edit pair)
  pair.sum(sample => F64(sample) / (1.0 - F64(sample).powi(2)).sqrt()) / 2.0
}

// How far hearing a cue moves the very next sample, apart from the sounds that it starts. It's
// tried at two samples in a row, since a tap may fall on one of them.
fn jump_at(take synth: Synth, cue: Cue) -> F64 {
  new_whirs = cue.whirs.filter(whir => not synth.voices.any(voice => voice.follows(whir)))
  var least = 1.0
  for _ in 0..2 {
    var told = copy synth, started = Synth(48_000.0)
    told.hear(cue)
    started.hear(Cue { ..cue, whirs: new_whirs })
    jump = next_sample(edit told) - next_sample(edit started) - next_sample(edit synth)
    least = min(least, jump.abs())
  }

  least
}

// Plays as `record` does, and returns the largest jump. The pans and the knocks' swings are left
// out, since they move a sound without ending it.
fn Studio.largest_jump(edit self, frames: Int) -> F64 {
  var largest = 0.0, block = List.filled(2 * 960, F32(0.0))
  for _ in 0..frames {
    events = @counter.take_events()
    var cue = Cue(@counter.coins, events, 1.0, 0)
    for edit whir in cue.whirs { (whir.source.pan, whir.swung_at) = (0.0, -1) }
    largest = max(largest, jump_at(@synth, cue))
    @synth.hear(cue)
    @synth.fill(edit block)
    @counter.advance(20)
  }

  largest
}

test "a coin crosses a seam without a click" {
  var studio = studio_with(each(assorted), each(Surface.wood, Surface.glass), throw: :roll)
  slab = studio.counter.coins[0].surface()
  expect studio.largest_jump(20) < 0.02
  expect studio.counter.coins[0].surface() != slab
}

test "a crowd of knocks doesn't cut off the ring of an earlier one" {
  var studio = Studio { counter: Counter(), synth: Synth(48_000.0) }
  for i in 0..12 {
    flick = Flick { kind: moon, place: point(0, 0), throw: :roll, strength: 100, heading: F64(i) }
    _ = studio.counter.flick(flick)
  }

  expect studio.largest_jump(5) < 0.02
}

type Step = flick(Kind, Surface, Throw, u8) | slap(Choice) | pick_up(Choice) | wait(Choice)
type Choice = Int where 0 <= it < 12
type Steps = List<Step> where it.size <= 24

// A choice is of a coin, or of how many frames to play.
fn take_step(edit counter: Counter, step: Step) {
  match step {
    :flick(kind, slab, throw, heading) => {
      place = slab.center() + point(30, 0)
      _ = counter.flick(Flick { kind, place, throw, strength: 100, heading: F64(heading) })
    }
    :slap(choice) => if counter.coins.get(choice)?.id is some(id) { counter.slap(id) }
    :pick_up(choice) => if counter.coins.get(choice)?.id is some(id) { counter.pick_up(id) }
    :wait(_) => {}
  }
}

test "whatever happens on the counter, no sound is cut off with a click" (steps: Steps) {
  set_time_limit(120s)
  var studio = Studio { counter: Counter(), synth: Synth(48_000.0) }
  for step in steps + [Step.wait(11)] {
    take_step(edit studio.counter, step)
    if step is :wait(frames) { expect studio.largest_jump(frames) < 0.02 }
  }
}

test "whatever has happened, muting or clearing the counter brings silence within a frame" (
  steps: Steps,
  is_muted: Bool,
) {
  set_time_limit(120s)
  var studio = Studio { counter: Counter(), synth: Synth(48_000.0) }
  for step in steps {
    take_step(edit studio.counter, step)
    if step is :wait(frames) { _ = studio.record(frames) }
  }

  studio.is_muted = is_muted
  if not is_muted {
    for id in studio.counter.coins.map(coin => coin.id) { studio.counter.pick_up(id) }
  }

  _ = studio.record(1)
  expect peak(studio.record(2)) == 0.0
}
