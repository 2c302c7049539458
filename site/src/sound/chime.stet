// The sound of a single blow, such as a flick, a knock or a slap.
import ./body { Body }
import ./cue { Blow, Source }
import ./timbre { Tone }

pub type Chime { pub readonly source: Source, body: Body, impulse: F64, samples_left: F64 }

pub fn Chime.new(blow: Blow, sample_rate: F64) -> Chime {
  (tones, strength) = tones_and_strength(blow)

  // After eight times its decay, a tone is too faint to hear.
  longest = tones.map(tone => tone.decay).max() else 0.0
  Chime {
    source: blow.source,
    body: Body(tones, sample_rate),
    impulse: 0.01 * strength * sample_rate.sqrt(),
    samples_left: 8.0 * longest * sample_rate,
  }
}

fn tones_and_strength(blow: Blow) -> (List<Tone>, F64) {
  design = blow.source.kind.design
  slab = timbre.of_slab(blow.source.surface, design)
  match blow.cause {
    :flicked => (slab + timbre.of_coin(design, 0.7, 4.0), 0.6)
    :hit_rail(speed) => (timbre.of_rail + timbre.of_coin(design, 0.4, 1.5), speed / 170.0)
    :hit_coin(speed) => (timbre.of_coin(design, 0.5, 2.0), speed / 170.0)
    :came_to_rest => (slab + timbre.of_coin(design, 0.08, 1.0), 1.3)
    :slapped => (slab + timbre.of_finger, 1.3)
  }
}

pub fn Chime.stop(edit self) { @body.damp() }

pub fn Chime.is_stopped(self) -> Bool { @body.is_damped }

pub fn Chime.is_over(self) -> Bool { @samples_left <= 0.0 or @body.is_silent() }

pub fn Chime.sound(edit self, edit mix: [F32]) {
  var force = List.filled(mix.size / 2, 0.0)
  force[0] = replace(edit @impulse, 0.0)
  @body.sound(force, @source.pan, edit mix)
  @samples_left -= F64(force.size)
}
