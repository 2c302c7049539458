// Turns cues into stereo samples. It runs on the browser's audio thread.
import ./chime { Chime }
import ./cue { Blow, Cue }
import ./voice { Voice }

// Past this many, the oldest is faded out.
const most_chimes = 24

// A hidden tab gets no frames, so its coins stand still. They fall silent after this many seconds.
const patience = 0.3

pub type Synth {
  sample_rate: F64,
  voices: List<Voice> = [],
  chimes: List<Chime> = [],
  seconds_since_cue: F64 = 0.0,
}

pub fn Synth.new(sample_rate: F64) -> Synth { Synth { sample_rate } }

pub fn Synth.hear(edit self, cue: Cue) {
  @seconds_since_cue = 0.0
  for whir in cue.whirs {
    if not @voices.any(voice => voice.follows(whir)) {
      @voices.push(Voice(whir, cue.pace, @sample_rate))
    }
  }

  for edit voice in @voices {
    match cue.whirs.first_where(whir => voice.follows(whir)) {
      some(whir) => voice.follow(whir, cue.pace)
      none => voice.stop()
    }
  }

  for blow in cue.blows { @start_chime(blow) }
  for edit chime in @chimes {
    if not cue.ids.has(chime.source.id) { chime.stop() }
  }
}

fn Synth.start_chime(edit self, blow: Blow) {
  for edit chime in @chimes {
    if blow.cause == :slapped and chime.source.id == blow.source.id { chime.stop() }
  }

  if @chimes.count(chime => not chime.is_stopped()) == most_chimes
      and @chimes.find_where(chime => not chime.is_stopped()) is some(oldest) {
    @chimes[oldest].stop()
  }

  @chimes.push(Chime(blow, @sample_rate))
}

// The block has a left and a right sample in turn.
pub fn Synth.fill(edit self, edit block: [F32]) {
  @seconds_since_cue += F64(block.size / 2) / @sample_rate
  if @seconds_since_cue > patience { @hear(Cue {}) }

  block.fill(0.0)
  for edit voice in @voices { voice.sound(edit block) }
  for edit chime in @chimes { chime.sound(edit block) }
  @voices.retain(voice => not voice.is_over())
  @chimes.retain(chime => not chime.is_over())

  // This leaves one coin nearly as it is, and squeezes a counterful so that it can't clip.
  for edit sample in block { sample = sample / (1.0 + sample * sample).sqrt() }
}
