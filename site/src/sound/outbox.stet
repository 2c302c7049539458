// The cue that's waiting for the audio thread, which takes a while to start and may fall behind.
import ./cue { Cue, Strike }

// If the sound takes longer than this to start, the flicks that have waited for it don't ring.
const longest_start = 500ms

pub type Outbox {
  waiting: Cue? = none,
  // When the sound was first wanted.
  asked_at: MonotonicTime? = none,
  pub readonly has_started: Bool = false,
}
  // Only a flick waits for the sound to start, and only while its coin is whirring.
  claim if not @has_started and @waiting is some(cue) {
    every strike in cue.strikes { strike.cause is :flicked and is_whirring(cue, strike) }
  }

pub fn Outbox.new() -> Outbox {
  claim strikes_in(result).is_empty() and not result.has_started and result.asked_at is none

  Outbox {}
}

spec fn strikes_in(outbox: Outbox) -> [Strike] {
  if outbox.waiting is some(cue) { cue.strikes } else { [] }
}

fn is_whirring(cue: Cue, strike: Strike) -> Bool {
  claim result == any whir in cue.whirs { whir.source.id == strike.source.id }

  cue.whirs.any(whir => whir.source.id == strike.source.id)
}

pub fn Outbox.has_cue(self) -> Bool { @waiting is not none }

// Notes that the sound is wanted. Only the first time counts.
pub fn Outbox.ask(edit self, now: MonotonicTime) {
  claim identical(self, Outbox { ..old self, asked_at: (old @asked_at) else now })

  @asked_at = @asked_at else now
}

// A newer cue replaces the one that's waiting, and keeps its strikes.
pub fn Outbox.post(edit self, cue: Cue, now: MonotonicTime) {
  spec all = strikes_in(old self) + cue.strikes
  claim @waiting is some(newest) and identical(newest, Cue { ..cue, strikes: newest.strikes })
  claim if @has_started { identical(strikes_in(self), all) }
  claim if not @has_started {
    identical(
      strikes_in(self),
      all.filter(strike => strike.cause is :flicked and is_whirring(cue, strike)),
    )
  }

  claim @has_started == old @has_started
  claim if @has_started or strikes_in(self).is_empty() {
    @asked_at == old @asked_at
  } else {
    @asked_at == ((old @asked_at) else now)
  }

  var strikes = (@waiting?.strikes else []) + cue.strikes
  if not @has_started {
    strikes.retain(strike => strike.cause is :flicked and is_whirring(cue, strike))

    // A browser may allow no sound until a later press, and by then this ring is stale.
    if not strikes.is_empty() { @ask(now) }
  }

  @waiting = Cue { ..cue, strikes }
}

pub fn Outbox.start(edit self, now: MonotonicTime) {
  claim @has_started
  claim if old @asked_at is some(asked_at) and now - asked_at > 500ms {
    strikes_in(self).is_empty()
  } else {
    identical(@waiting, old @waiting)
  }

  is_late = @asked_at is some(asked_at) and now - asked_at > longest_start
  if is_late and edit @waiting is some(cue) { cue.strikes.clear() }
  @has_started = true
}

// Each strike is handed over only once.
pub fn Outbox.collect(edit self) -> Cue? {
  claim identical(result, old @waiting)
  claim identical(self, Outbox { ..old self, waiting: none })

  @waiting.take()
}
