// Carries cues from the page to the synthesizer on the audio thread.
import browser
import sound
import ./sound/cue { Cue }
import ./sound/outbox { Outbox }
import ./sound/synth { Synth }

// This is a port so that page tests can hear what's played.
pub port Speaker {
  play(cue: Cue)
}

pub data BrowserSpeaker {}

pub BrowserSpeaker is Speaker {
  fn play(self, cue: Cue) { post(cue) }
}

var audio: AudioContext? = none
var outbox = Outbox()
pub var is_unavailable = false
pub live is_asleep = @audio is none and not @is_unavailable

// A browser allows sound only after a click or a key press, and may suspend it again later.
task wake_on_input {
  loop {
    await Window.wait_for(["pointerdown", "pointerup", "click", "keydown"])
    if navigator.user_activation.has_been_active { wake() }
  }
}

action wake() {
  overlap if running

  if not window.supports("AudioContext") {
    @is_unavailable = true
    return
  }

  @outbox.ask(Clock.monotonic())
  context = @audio else AudioContext()
  @audio = context
  if context.state != :running {
    // A phone may refuse during a call, and the next press tries again.
    await context.resume() catch _ { return }
  }
}

pub fn is_playing() -> Bool { @outbox.has_started and @audio?.state == :running }

// A cue may wait its turn, so one that's made while the sound is suspended is emptied now.
fn post(cue: Cue) {
  is_suspended = @outbox.has_started and not is_playing()
  @outbox.post(if is_suspended { Cue {} } else { cue }, Clock.monotonic())
}

task carry_cues {
  run while @audio is not none

  context = @audio else return
  sample_rate = context.sample_rate
  var (node, kept) = await sound.keep(
    context,
    () => Synth(sample_rate),
    Synth.fill,
    channels: 2,
  ) else {
    @is_unavailable = true
    return
  }

  node.connect(context.destination)
  while context.state != :running { _ = await context.next_statechange() }
  @outbox.start(Clock.monotonic())
  loop {
    await until @outbox.has_cue()
    next = @outbox.collect() else continue
    if context.state == :running {
      await kept.run((edit it) => it.hear(next))
    } else {
      // Nothing is being played, so whatever it heard or held now would all burst out later.
      await kept.run((edit it) => it = Synth(sample_rate))
    }
  }
}
