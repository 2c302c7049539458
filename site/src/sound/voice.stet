// The whir of one moving coin. Three things shake the coin and the slab beneath it: a tap for each
// lap of the contact point, a click for each bump of the edge, and the hiss of rolling.
import math { tau }
import ../rules/coin { tick_seconds }
import ../rules/motion { full_lap, lap_a_second }
import ./body { Body }
import ./cue { Source, Whir }
import ./timbre

// How many laps a second the voice hurries by, for each lap that it's behind the picture.
const catch_up = 3.0

// Frames come in steps, so a new rate is reached over about this many seconds.
const glide_time = 0.008

// Bumps that come faster than this many a second blur into the hiss.
const fastest_bumps = 5000.0

pub type Voice {
  whir: Whir,
  body: Body,
  // The bodies that it had on earlier slabs, while they fade.
  left_behind: List<Body> = [],
  sample_rate: F64,
  // Where the contact point is, in laps from where it's nearest the viewer.
  lap: F64,
  // How far it is from one bump of the edge to the next.
  bump: F64 = 0.0,
  // These are per second. Each rate glides toward the one that's wanted.
  lap_rate: F64,
  bump_rate: F64 = 0.0,
  wanted_lap_rate: F64 = 0.0,
  wanted_bump_rate: F64 = 0.0,
  // How much the lap rate gains in a second.
  climb: F64 = 0.0,
  noise: u32,
}

pub fn Voice.new(whir: Whir, pace: F64, sample_rate: F64) -> Voice {
  noise = u32.wrap(whir.source.id) *% 2_654_435_761
  body = body_of(whir.source, sample_rate)
  Voice { whir, body, sample_rate, lap: lap_of(whir), lap_rate: rate_of(whir) * pace, noise }
}

fn body_of(source: Source, sample_rate: F64) -> Body {
  design = source.kind.design
  tones = timbre.of_slab(source.surface, design) + timbre.of_coin(design, 0.16, 0.55)
  Body(tones, sample_rate)
}

fn lap_of(whir: Whir) -> F64 { (F64(whir.contact) / F64(full_lap) - 0.25).floor_mod(1.0) }

fn rate_of(whir: Whir) -> F64 { F64(whir.whirl) / F64(lap_a_second) }

pub fn Voice.follows(self, whir: Whir) -> Bool {
  @whir.source.id == whir.source.id and not @body.is_damped
}

pub fn Voice.stop(edit self) { @body.damp() }

pub fn Voice.is_over(self) -> Bool { @body.is_silent() }

// The sound card and the screen keep their own time, so the voice steers toward the contact point
// that has just been drawn.
pub fn Voice.follow(edit self, whir: Whir, pace: F64) {
  if whir.source.surface != @whir.source.surface {
    @body.damp()
    @left_behind.push(replace(edit @body, body_of(whir.source, @sample_rate)))
  }

  // The last shiver quickens so steeply that a rate which held until the next frame would lose
  // whole laps. So it goes on climbing as it did over the last frame, and aims past its glide.
  if whir.age > @whir.age {
    seconds = F64(whir.age - @whir.age) * tick_seconds / pace
    @climb = (rate_of(whir) - rate_of(@whir)) * pace / seconds
  }

  // Steering would take a second to make up the jump of a knock or of a turned phone, and tap at
  // the wrong times.
  if whir.swung_at != @whir.swung_at or whir.yaw != @whir.yaw { @lap = lap_of(whir) }

  behind = (lap_of(whir) - @lap + 0.5).floor_mod(1.0) - 0.5
  @wanted_lap_rate = rate_of(whir) * pace + @climb * glide_time + catch_up * behind
  @wanted_bump_rate = whir.rim_rate * F64(whir.source.kind.design.edge.bumps) * pace
  @whir = whir
}

// How hard each of the three shakes it.
data Forces { tap: F64, click: F64, hiss: F64 }

fn Voice.forces(self) -> Forces {
  weight = F64(@whir.source.kind.design.radius() + 8) / 30.0
  impulse = weight * @sample_rate.sqrt()

  // An upright coin only hums, and it taps harder the further that it swings its weight about.
  swing = 0.25 + 0.75 * @whir.tilt.cos()
  clarity = max(0.0, 1.0 - @bump_rate / fastest_bumps)
  Forces {
    tap: 0.024 * impulse * swing / (1.0 + @lap_rate.abs() / 30.0).sqrt(),
    click: 0.05 * impulse * clarity / (@bump_rate + 30.0).sqrt(),
    hiss: weight * (0.03 + 0.035 * (@whir.rim_rate / 6.0).tanh()),
  }
}

pub fn Voice.sound(edit self, edit mix: [F32]) {
  forces = @forces()
  var force = List.filled(mix.size / 2, 0.0)
  for edit push in force { push = @next_push(forces) }

  // The sound sways from side to side with the contact point.
  pan = @whir.source.pan - 0.2 * (tau * @lap).sin()
  @body.sound(force, pan, edit mix)
  force.fill(0.0)
  for edit body in @left_behind { body.sound(force, pan, edit mix) }
  @left_behind.retain(body => not body.is_silent())
}

fn Voice.next_push(edit self, forces: Forces) -> F64 {
  seconds = 1.0 / @sample_rate
  @wanted_lap_rate += @climb * seconds
  @lap_rate += (@wanted_lap_rate - @lap_rate) * seconds / glide_time
  @bump_rate += (@wanted_bump_rate - @bump_rate) * seconds / glide_time
  @lap += @lap_rate * seconds
  @bump += @bump_rate * seconds
  @noise = @noise *% 1_664_525 +% 1_013_904_223
  grit = F64(@noise) / 2_147_483_648.0 - 1.0

  // Everything swells as the contact point swings past the viewer.
  nearness = 2.0 * @lap - 1.0
  swell = 0.3 + 1.4 * nearness * nearness
  var push = forces.hiss * swell * grit
  if not 0.0 <= @lap < 1.0 {
    @lap -= @lap.floor()
    push += forces.tap
  }

  if @bump >= 1.0 {
    @bump -= @bump.floor()
    push += forces.click * swell * (0.45 + 0.8 * grit)
  }

  push
}
