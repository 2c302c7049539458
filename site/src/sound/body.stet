// Something that rings when it's tapped or rubbed, as a bank of resonators.
import math { pi, tau }
import ./timbre { Tone }

// A body that's damped fades out over this many seconds, since a dead stop would click.
const damping_time = 0.006

type Resonator { pull: F64, loss: F64, gain: F64, last: F64 = 0.0, before: F64 = 0.0 }

// The gain is such that noise comes out at the tone's level, however long the tone rings.
fn Resonator.new(tone: Tone, sample_rate: F64) -> Resonator {
  step = tau * tone.hertz / sample_rate
  kept = (-1.0 / (tone.decay * sample_rate)).exp()
  gain = tone.level * step.sin() * (2.0 * (1.0 - kept * kept)).sqrt()
  Resonator { pull: 2.0 * kept * step.cos(), loss: kept * kept, gain }
}

fn Resonator.ring(edit self, force: [F64], edit sound: [F64]) {
  var last = @last, before = @before
  for i, push in force {
    next = @pull * last - @loss * before + @gain * push
    before = last
    last = next
    sound[i] += next
  }

  (@last, @before) = (last, before)
}

pub type Body {
  resonators: List<Resonator>,
  sample_rate: F64,
  volume: F64 = 1.0,
  pub readonly is_damped: Bool = false,
}

pub fn Body.new(tones: [Tone], sample_rate: F64) -> Body {
  playable = tones.filter(tone => tone.hertz < 0.45 * sample_rate)
  Body { resonators: playable.map(tone => Resonator(tone, sample_rate)), sample_rate }
}

pub fn Body.damp(edit self) { @is_damped = true }

pub fn Body.is_silent(self) -> Bool { @volume <= 0.0 }

// Adds what `force` draws from it to `mix`, which has a left and a right sample for each of those.
pub fn Body.sound(edit self, force: [F64], pan: F64, edit mix: [F32]) {
  var sound = List.filled(force.size, 0.0)
  for edit resonator in @resonators { resonator.ring(force, edit sound) }

  side = (1.0 + 0.7 * pan) * pi / 4.0
  (left, right) = (side.cos(), side.sin())
  fade = if @is_damped { 1.0 / (damping_time * @sample_rate) } else { 0.0 }
  for i, sample in sound {
    @volume = max(0.0, @volume - fade)
    mix[2 * i] += F32(sample * @volume * left)
    mix[2 * i + 1] += F32(sample * @volume * right)
  }
}
