// Carries cues from the page to the synthesizer on the audio thread.
import browser
import sound
import ./sound/cue { Cue }
import ./sound/synth { Synth }

// This is a port so that page tests can hear what's played.
pub port Speaker {
  play(cue: Cue)
}

pub data BrowserSpeaker {}

pub BrowserSpeaker is Speaker {
  fn play(self, cue: Cue) { post(cue) }
}

var audio: AudioContext? = none
var waiting: Cue? = none
var is_connected = false
pub var is_unavailable = false
pub live is_asleep = @audio is none and not @is_unavailable

// A browser allows sound only after a click or a key press, and may suspend it again later.
task wake_on_input {
  loop {
    await Window.wait_for(["pointerdown", "pointerup", "click", "keydown"])
    if navigator.user_activation.has_been_active { wake() }
  }
}

action wake() {
  overlap if running

  if not window.supports("AudioContext") {
    @is_unavailable = true
    return
  }

  context = @audio else AudioContext()
  @audio = context
  if context.state != :running {
    // A phone may refuse during a call, and the next press tries again.
    await context.resume() catch _ { return }
  }
}

// If the audio thread is behind, a newer cue replaces the one that's waiting, and keeps its
// strikes.
fn post(cue: Cue) {
  var newest = copy cue
  if @is_connected and @waiting is some(older) { newest.strikes = older.strikes + cue.strikes }
  @waiting = newest
}

task carry_cues {
  run while @audio is not none

  context = @audio else return
  sample_rate = context.sample_rate
  var (node, kept) = await sound.keep(
    context,
    () => Synth(sample_rate),
    Synth.fill,
    channels: 2,
  ) else {
    @is_unavailable = true
    return
  }

  node.connect(context.destination)
  @is_connected = true
  loop {
    await until @waiting is not none
    next = @waiting.take() else continue
    if context.state == :running {
      await kept.run((edit it) => it.hear(next))
    } else {
      // Nothing is being played, so whatever it heard or held now would all burst out later.
      await kept.run((edit it) => it = Synth(sample_rate))
    }
  }
}
