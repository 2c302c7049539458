// The state of the counter, and the clock that moves it.
import ./notice
import ./picture/marks { Marks }
import ./rules/coin { Flick }
import ./rules/counter { Counter, shortest_fall_time }
import ./rules/currency { Stock }
import ./rules/plane { bearing_of, point }
import ./rules/trace { Trace }
import ./saving
import ./sound/cue { Cue }
import ./speaker { Speaker }
import ./stage

// A hidden tab gets no frames, so a longer gap than this is taken as a pause.
const longest_frame = 250.0

// However slow the frames are, a coin is seen to settle before it lies flat.
expect longest_frame < F64(shortest_fall_time)

// Frames go on for this many milliseconds after the last coin stops, and then the page idles.
const afterglow = 2500.0

// As the page opens, the money changer has just set a coin going on each slab.
const opening_flicks: List<Flick> = [
  Flick {
    kind: Stock.tide.kind(),
    place: point(-125, -45),
    throw: :roll,
    strength: 0,
    heading: 1.9,
    turn: :counterclockwise,
  },
  Flick { kind: Stock.sol.kind(), place: point(106, 8), throw: :drop, strength: 100 },
  Flick { kind: Stock.moon.kind(), place: point(0, 0), throw: :spin, strength: 0 },
]

pub var counter = opening()
pub var marks = Marks()

// This follows the coin that was flicked last.
pub var trace = Trace(opening_flicks.size - 1)

// The milliseconds that have passed on the counter.
var clock = 0.0
var last_stir = 0.0

pub var has_sound = true
pub var is_slow = false
pub live pace = if @is_slow { 0.2 } else { 1.0 }

pub fn toggle_sound() { @has_sound = not @has_sound }
pub fn toggle_slow_motion() { @is_slow = not @is_slow }

fn opening() -> Counter {
  var laid = Counter()
  for thrown in opening_flicks { _ = laid.flick(thrown) }
  if Window.matches_media("(prefers-reduced-motion: reduce)") { laid.advance(60_000) }
  _ = laid.take_events()
  laid
}

pub fn flick(thrown: Flick) {
  match @counter.flick(thrown) {
    some(id) => @trace = Trace(id)
    none => notice.say_counter_is_full()
  }

  report_if_silent()
}

pub fn slap(id: Int) {
  @counter.slap(id)
  @last_stir = @clock
  report_if_silent()
}

// The sound may be on by the next frame, so what happens in silence is reported at once.
fn report_if_silent() {
  if not (@has_sound and speaker.is_playing()) { report() }
}

pub fn pick_up(id: Int) { @counter.pick_up(id) }

task keep_time {
  run while not @counter.is_still() or @clock < @last_stir + afterglow

  await each_frame(milliseconds => pass(milliseconds * @pace))
}

// Calls `step` for every frame from now on, with the milliseconds since the one before.
pub fn each_frame(step: fn(F64)) {
  var last_frame = await Window.next_frame()
  loop {
    now = await Window.next_frame()
    step(min(now - last_frame, longest_frame))
    last_frame = now
  }
}

fn pass(milliseconds: F64) {
  if not @counter.is_still() { @last_stir = @clock }
  ticks = (@clock + milliseconds).floor() - @clock.floor()
  @clock += milliseconds
  @counter.advance(ticks.to_int_clamped(0))
  if @counter.find(@trace.id) is some(coin) { @trace.note(coin) }
  report()
}

// Tells the marks, the speaker and the ledger what has happened.
fn report() {
  events = @counter.take_events()
  @marks.update(@clock, @counter.coins, events)
  yaw = bearing_of(stage.camera?.yaw else 0.0)
  Speaker.play(if @has_sound { Cue(@counter.coins, events, @pace, yaw) } else { Cue {} })
  for event in events {
    is_visitors = event.coin.id >= opening_flicks.size
    if is_visitors and event.is_ending() { saving.enter(event) }
  }
}
