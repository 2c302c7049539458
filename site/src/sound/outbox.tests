import ../rules/coin { Flick }
import ../rules/counter { Cause, Counter }
import ../rules/plane { point }
import ../rules/samples { moon }

// Posts a cue for each of twenty frames, in which a Moon is flicked and knocks on the rail.
fn post_a_roll(edit outbox: Outbox, now: MonotonicTime) {
  var counter = Counter()
  _ = counter.flick(Flick { kind: moon, place: point(130, 0), throw: :roll, strength: 100 })
  for _ in 0..20 {
    counter.advance(16)
    events = counter.take_events()
    outbox.post(Cue(counter.coins, events, 1.0, 0), now)
  }
}

fn collect_causes(edit outbox: Outbox) -> List<Cause> {
  outbox.collect()?.blows.map(blow => blow.cause) else []
}

test "a flick waits half a second for the sound, even if the browser allows none until later" {
  (delay, rings) = each((500ms, 1), (501ms, 0))
  var outbox = Outbox()
  now = Clock.monotonic()
  post_a_roll(edit outbox, now)
  outbox.ask(now + 400ms)
  outbox.start(now + delay)
  expect collect_causes(edit outbox) == List.filled(rings, Cause.flicked)
  expect not outbox.has_cue()
}

test "after even a slow start, every blow is kept for an audio thread that's behind" {
  var outbox = Outbox()
  now = Clock.monotonic()
  outbox.ask(now)
  outbox.start(now + 2s)
  post_a_roll(edit outbox, now + 3s)
  expect collect_causes(edit outbox) is [:flicked, :hit_rail(_)]
}
