// These tests time the taps in the synthesizer's samples against the contact points on the counter.
import ../rules/coin { Coin, Flick }
import ../rules/counter { Counter }
import ../rules/currency { Kind }
import ../rules/motion { Throw, Turn }
import ../rules/plane { point }
import ../rules/surface { Surface }
import ./cue { Cue }
import ./synth { Synth }

const samples_a_millisecond = 48

// A tap may be this many milliseconds from its pass. The fastest laps take just over six.
const tolerance = 3

// `passes` has the milliseconds at which a contact point passed the front of the counter,
// and `swings` those at which a knock made one jump. `seams` has those at which a coin changed
// slabs, and `stops` those at which one fell flat. `fastest` is in laps a second.
data Recording {
  frame: Int,
  samples: List<F64> = [],
  passes: List<Int> = [],
  swings: List<Int> = [],
  seams: List<Int> = [],
  stops: List<Int> = [],
  fastest: F64 = 0.0,
}

// Notes what a coin did in the tick that has just taken `slowness` milliseconds.
fn Recording.watch(edit self, before: Coin, after: Coin, now: Int, slowness: Int) {
  step = after.motion.turn.sign * after.motion.whirl
  to_front = full_lap / 4 - before.motion.contact
  if (to_front > 0) != (to_front > step) {
    @passes.push(now - slowness + slowness * to_front / step)
  }

  if after.motion.contact != (before.motion.contact + step).floor_mod(full_lap) {
    @swings.push(now)
  }

  if after.surface() != before.surface() { @seams.push(now) }
  if before.is_moving() and not after.is_moving() { @stops.push(now) }
  @fastest = max(@fastest, after.motion.laps_a_second())
}

// Plays until the coins are flat, with a cue every `frame` milliseconds. The chimes and the clicks
// of the ridges are left out, since they'd be taken for taps.
fn record(flicks: [Flick], frame: Int = 16, slowness: Int = 1) -> Recording {
  var counter = Counter(), synth = Synth(48_000.0), recording = Recording { frame }, now = 0
  var block = List.filled(2 * samples_a_millisecond, F32(0.0))
  for flick in flicks { _ = counter.flick(flick) }
  while not counter.is_still() {
    if now % frame == 0 {
      var cue = Cue(counter.coins, [], 1.0 / F64(slowness))
      for edit whir in cue.whirs { whir.rim_rate = 0.0 }
      synth.hear(cue)
    }

    synth.fill(edit block)
    for pair in block.chunks(2) { recording.samples.push(pair.sum(unsqueezed)) }
    now += 1
    if now % slowness != 0 { continue }
    before = copy counter.coins
    counter.advance(1)
    for i, coin in counter.coins { recording.watch(before[i], coin, now, slowness) }
  }

  recording
}

// What a sample was before the synthesizer kept it from clipping.
fn unsqueezed(sample: F32) -> F64 { F64(sample) / (1.0 - F64(sample).powi(2)).sqrt() }

const memory = 24

// Takes out whatever can be foretold from the last `memory` samples, by Burg's method. That's the
// ringing of the coin and the slab, so what's left is what shook them.
fn without_ringing(samples: [F64]) -> List<F64> {
  var ahead: List<F64> = copy samples, behind: List<F64> = copy samples
  for _ in 0..memory {
    var alike = 0.0, total = 1e-30
    for i in 1..ahead.size {
      alike += 2.0 * ahead[i] * behind[i - 1]
      total += ahead[i] * ahead[i] + behind[i - 1] * behind[i - 1]
    }

    share = alike / total
    for i in 1..ahead.size {
      (ahead[i - 1], behind[i - 1]) =
        (ahead[i] - share * behind[i - 1], behind[i - 1] - share * ahead[i])
    }

    _ = ahead.pop()
  }

  ahead
}

// The milliseconds in which a jolt stands far out from the hiss. It listens 50 ms at a time, with
// 10 ms on each side, so that it learns the ring of a tap that's near either end.
fn Recording.taps(self) -> List<Int> {
  var taps = List<Int>()
  padded = List.filled(memory, 0.0) + @samples
  for start in 0..@samples.size by 2400 {
    first = max(0, start - 480)
    jolts = without_ringing(padded[first..min(start + 2880, padded.size)])
    usual = jolts.sum(jolt => jolt.abs()) / F64(jolts.size)

    // A little of each tap's ring is left, so the next has to stand out from that too.
    var echo = 0.0
    for i, jolt in jolts {
      is_tap = jolt > max(15.0 * usual, 2.0 * echo)
      if is_tap and start <= first + i < start + 2400 {
        taps.push((first + i) / samples_a_millisecond)
      }

      echo = max(jolt.abs(), 0.995 * echo)
    }
  }

  taps
}

// Pairs each tap with one pass, and returns the times of those that are left over.
fn Recording.strays(self) -> List<Int> {
  var taps = @taps(), unheard = List<Int>()
  for pass in @passes {
    match taps.find_where(tap => (tap - pass).abs() <= tolerance) {
      some(i) => _ = taps.remove(i)
      // A tap can't come late if its coin has stopped by then.
      none => if not @stops.any(stop => 0 <= stop - pass <= tolerance) { unheard.push(pass) }
    }
  }

  // The old slab's ring is cut off at the first frame past a seam, and that jolt isn't a tap.
  taps.retain(tap => not @seams.any(seam => tap == seam.round_up(@frame)))

  // Neither the picture nor the sound shows a knock until the next frame.
  (unheard + taps).filter(stray => {
    not @swings.any(swing => swing <= stray <= swing.round_up(@frame))
  })
}

test "a dropped or spun coin taps once for each lap, right through its last shiver" {
  set_time_limit(120s)
  (kind, slab, throw) = (each(Kind.all), each(Surface.all), each(Throw.drop, Throw.spin))
  recording =
    record([Flick { kind, place: slab.center(), throw, strength: 80, turn: each(Turn.all) }])
  expect recording.passes.size > 60 and recording.fastest > 100.0
  expect recording.strays() == []
}

test "the taps keep time at 30 and 120 frames a second, and in slow motion" {
  set_time_limit(120s)
  flick = Flick {
    kind: each(Kind.minnow, Kind.moon),
    place: Surface.wood.center(),
    throw: :spin,
    strength: 0,
  }

  recording = record([flick], frame: each(8, 33), slowness: each(1, 5))
  expect recording.passes.size > 60 and recording.strays() == []
}

test "a rolling coin's taps stay with its contact point over the seams and off the rails" {
  set_time_limit(120s)
  (kind, slab, turn) = (each(Kind.all), each(Surface.all), each(Turn.all))
  recording = record([Flick { kind, place: slab.center(), throw: :roll, strength: 80, turn }])
  expect recording.passes.size > 60 and not recording.swings.is_empty()
  expect recording.strays() == []
}
