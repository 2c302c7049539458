// The tones at which each coin and each slab rings.
import ../rules/currency { Design }
import ../rules/surface { Surface }

// `decay` is the seconds that it takes to fade to about a third.
pub data Tone { hertz: F64, decay: F64, level: F64 }

fn tone(hertz: F64, decay: F64, level: F64) -> Tone { Tone { hertz, decay, level } }

// The ratios of a free disc's first few modes. They aren't a harmonic series, which is why a coin
// sounds like metal.
const disc_modes = [1.0, 1.73, 2.33, 3.91]

// `freedom` is 1 for a coin that rings in the air, and less for one that's touching something.
pub fn of_coin(design: Design, freedom: F64, level: F64) -> List<Tone> {
  disc_modes.map(ratio => {
    tone(design.pitch() * ratio, design.metal.ring * freedom / 4.0 / ratio, level / ratio)
  })
}

// Wood knocks, glass sings and stone rasps.
fn slab_tones(surface: Surface) -> List<Tone> {
  match surface {
    :wood => [
      tone(185, 0.012, 0.7), tone(410, 0.007, 0.8), tone(790, 0.004, 0.55), tone(1500, 0.001, 0.3),
    ]
    :glass => [
      tone(520, 0.012, 0.4), tone(1240, 0.02, 0.6), tone(2350, 0.014, 0.5), tone(4100, 0.008, 0.3),
    ]
    :stone => [
      tone(340, 0.003, 0.3), tone(1100, 0.0018, 0.5), tone(2900, 0.0011, 0.65),
      tone(5600, 0.0005, 0.4),
    ]
  }
}

// A larger coin draws a deeper note from the same slab.
pub fn of_slab(surface: Surface, design: Design) -> List<Tone> {
  shift = (16.0 / F64(design.radius())).sqrt()
  slab_tones(surface).map(each_tone => Tone { ..each_tone, hertz: each_tone.hertz * shift })
}

pub const of_rail: List<Tone> = [tone(620, 0.01, 0.6), tone(1710, 0.02, 0.5)]
pub const of_finger: List<Tone> = [tone(110, 0.012, 1.6), tone(240, 0.008, 1.2)]
