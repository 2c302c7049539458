// The cue that's waiting for the audio thread, which takes a while to start and may fall behind.
import ./cue { Blow, Cue }

// If the sound takes longer than this to start, the flicks that have waited for it don't ring.
const longest_start = 500ms

pub type Outbox {
  waiting: Cue? = none,
  // When the sound was first wanted.
  asked_at: MonotonicTime? = none,
  pub readonly has_started: Bool = false,
}
  // Only a flick waits for the sound to start, and only while its coin is whirring.
  claim if not @has_started and @waiting is some(cue) {
    every blow in cue.blows { blow.cause is :flicked and is_whirring(cue, blow) }
  }

pub fn Outbox.new() -> Outbox {
  claim blows_in(result).is_empty() and not result.has_started and result.asked_at is none

  Outbox {}
}

spec fn blows_in(outbox: Outbox) -> [Blow] {
  if outbox.waiting is some(cue) { cue.blows } else { [] }
}

fn is_whirring(cue: Cue, blow: Blow) -> Bool {
  claim result == any whir in cue.whirs { whir.source.id == blow.source.id }

  cue.whirs.any(whir => whir.source.id == blow.source.id)
}

pub fn Outbox.has_cue(self) -> Bool { @waiting is not none }

// Notes that the sound is wanted. Only the first time counts.
pub fn Outbox.ask(edit self, now: MonotonicTime) {
  claim identical(self, Outbox { ..old self, asked_at: (old @asked_at) else now })

  @asked_at = @asked_at else now
}

// A newer cue replaces the one that's waiting, and keeps its blows.
pub fn Outbox.post(edit self, cue: Cue, now: MonotonicTime) {
  spec all = blows_in(old self) + cue.blows
  claim @waiting is some(newest) and identical(newest, Cue { ..cue, blows: newest.blows })
  claim if @has_started { identical(blows_in(self), all) }
  claim if not @has_started {
    identical(blows_in(self), all.filter(blow => blow.cause is :flicked and is_whirring(cue, blow)))
  }

  claim @has_started == old @has_started
  claim if @has_started or blows_in(self).is_empty() {
    @asked_at == old @asked_at
  } else {
    @asked_at == ((old @asked_at) else now)
  }

  var blows = (@waiting?.blows else []) + cue.blows
  if not @has_started {
    blows.retain(blow => blow.cause is :flicked and is_whirring(cue, blow))

    // A browser may allow no sound until a later press, and by then this ring is stale.
    if not blows.is_empty() { @ask(now) }
  }

  @waiting = Cue { ..cue, blows }
}

pub fn Outbox.start(edit self, now: MonotonicTime) {
  claim @has_started
  claim if old @asked_at is some(asked_at) and now - asked_at > 500ms {
    blows_in(self).is_empty()
  } else {
    identical(@waiting, old @waiting)
  }

  is_late = @asked_at is some(asked_at) and now - asked_at > longest_start
  if is_late and edit @waiting is some(cue) { cue.blows.clear() }
  @has_started = true
}

// Each blow is handed over only once.
pub fn Outbox.collect(edit self) -> Cue? {
  claim identical(result, old @waiting)
  claim identical(self, Outbox { ..old self, waiting: none })

  @waiting.take()
}
