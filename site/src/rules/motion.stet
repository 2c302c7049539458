// How one coin leans, slows and whirls, a millisecond at a time. It's all in whole numbers, so that
// the prover can follow every step down to the last.

pub const degree = 1_000_000
pub const upright = 90 * degree
pub const millimeter_a_second = 1000
pub const lap_a_second = 1_000_000
pub const full_lap = 1000 * lap_a_second

// The angle between the coin's face and the counter.
pub type Tilt = Int where 0 <= it <= upright

// How fast the coin's center crosses the counter.
pub type Speed = Int where 0 <= it <= 500 * millimeter_a_second

// A direction on the counter. The units make a whirl of n move a bearing by n each millisecond.
pub type Bearing = Int where 0 <= it < full_lap
pub type Percent = Int where 0 <= it <= 100

// The millionths of its tilt that a coin at 15° loses to friction each millisecond.
pub type Drag = Int where 0 <= it <= 10_000

// In millimeters.
pub type Radius = Int where 5 <= it <= 50

pub type State = rolling | spinning | settling | flat
pub type Throw = roll | spin | drop

// The way that the contact point goes round, as seen from above.
pub table Turn     | sign: Int {
  clockwise        | 1
  counterclockwise | -1
}

const settling_tilt = 45 * degree
const rolling_speed = 40 * millimeter_a_second

// The millionths of its speed that a settling coin loses each millisecond.
const settling_drag = 3000

// At this tilt the last of the air is squeezed out, and the coin claps down.
const last_tilt = degree / 10

// Every moving coin loses at least this much tilt each millisecond, which is 90° in a minute.
pub const least_fall = 1500

// No design meets more drag than this on any slab, and so none loses more of its last stretch in a
// millisecond.
pub const greatest_drag = 3100
pub const greatest_fall = 55_000

pub type Motion {
  pub readonly tilt: Tilt,
  pub readonly speed: Speed,
  // How fast the contact point goes round.
  pub readonly whirl: Int,
  // The direction from the coin's center to the point where its rim touches the counter.
  pub readonly contact: Bearing,
  pub readonly turn: Turn,
}
  // A flat coin is perfectly still, and no other coin is.
  claim if @tilt == 0 { @speed == 0 and @whirl == 0 } else { @whirl > 0 }
  // The whirl can creep up only as fast as the tilt runs out, so it never overflows.
  claim @whirl + @tilt <= 100_000 * lap_a_second

// How much it has left of its last 15°. The roughest coin falls quickly while it's steep, so it's
// this stretch that takes the time.
pub spec fn last_stretch(motion: Motion) -> Int { motion.tilt.clamp(last_tilt, 15 * degree) }

pub fn Motion.state(self) -> State {
  claim (result == :flat) == (@tilt == 0)
  claim (result == :settling) == (0 < @tilt < 45 * degree)
  claim (result == :spinning) == (@tilt >= 45 * degree and @speed < 40 * millimeter_a_second)
  claim (result == :rolling) == (@tilt >= 45 * degree and @speed >= 40 * millimeter_a_second)

  if @tilt == 0 { return :flat }
  if @tilt < settling_tilt { return :settling }
  if @speed < rolling_speed { :spinning } else { :rolling }
}

pub fn Motion.new(
  throw: Throw,
  strength: Percent,
  radius: Radius,
  contact: Bearing,
  turn: Turn,
) -> Motion {
  claim result.state() == match throw {
    :roll => State.rolling
    :spin => State.spinning
    :drop => State.settling
  }

  match throw {
    :roll => {
      tilt = 79 * degree
      speed = (140 + 2 * strength) * millimeter_a_second
      Motion { tilt, speed, whirl: curving_whirl(tilt, radius), contact, turn }
    }
    :spin => {
      whirl = balanced_whirl(upright, radius) + (20 + strength) * lap_a_second / 20
      Motion { tilt: upright, speed: 18 * millimeter_a_second, whirl, contact, turn }
    }
    :drop => {
      tilt = 30 * degree + strength * degree / 10
      Motion { tilt, speed: 0, whirl: balanced_whirl(tilt, radius), contact, turn }
    }
  }
}

// The whirl that holds a coin at a tilt. As for Euler's disk, its square is 4g / (radius × tilt).
// Gravity is about half of ours, so that the eye can keep up for longer.
fn balanced_whirl(tilt: Tilt, radius: Radius) -> Int {
  require tilt > 0
  claim result >= lap_a_second

  (27_000_000_000 / radius * degree / tilt).isqrt() * 1000
}

// A rolling coin steers into its lean. The curve tightens until it's the wobble of a settling coin.
fn curving_whirl(tilt: Tilt, radius: Radius) -> Int {
  claim result > 0

  lean = (upright - tilt) * 1000 / (upright - settling_tilt)
  1 + balanced_whirl(settling_tilt, radius) * lean * lean / 1_000_000
}

// Lets one millisecond pass.
pub fn Motion.tick(edit self, radius: Radius, drag: Drag) {
  // A coin only ever leans lower, and never so slowly that it could go on for good.
  claim @tilt <= max(0, old @tilt - least_fall)
  claim @speed <= old @speed
  claim if drag <= greatest_drag { last_stretch(self) >= last_stretch(old self) - greatest_fall }

  // It never goes back to an earlier state, and never falls flat without settling first.
  claim Int(@state()) >= Int(old @state())
  claim if @state() == :flat { old @state() is :settling | :flat }
  claim if old @state() == :flat { self == old self }

  // It wobbles faster and faster for as long as it settles.
  claim if old @state() == :settling and @state() == :settling { @whirl > old @whirl }

  // Meanwhile it loses 0.3% of its speed, whatever the drag.
  claim if old @state() == :settling and @state() == :settling { @speed == old @speed * 997 / 1000 }

  // The whirl is exactly the rate at which the contact point moves.
  claim @contact == (old @contact + @turn.sign * @whirl).floor_mod(full_lap)

  match @state() {
    :rolling => @roll(radius, drag)
    :spinning => @spin(radius, drag)
    :settling => @settle(radius, drag)
    :flat => return
  }

  @contact = (@contact + @turn.sign * @whirl).floor_mod(full_lap)
}

// Speed holds a rolling coin up, so it topples sooner as it slows.
fn Motion.roll(edit self, radius: Radius, drag: Drag) {
  require @state() == :rolling

  @tilt -= least_fall + (upright - @tilt) * 50 / @speed
  @speed = slowed(@speed, 60 + drag / 6)
  @whirl = curving_whirl(@tilt, radius)
}

// A coin stays nearly upright while it has whirl to spare, and then keels over.
fn Motion.spin(edit self, radius: Radius, drag: Drag) {
  require @state() == :spinning

  balanced = balanced_whirl(@tilt, radius)
  if @whirl > balanced {
    @whirl = max(balanced, @whirl - 2 * drag)
    @tilt -= least_fall + drag
  } else {
    @whirl = min(balanced, @whirl + lap_a_second / 100)
    @tilt -= least_fall + 45 * drag
  }

  @speed = slowed(@speed, 250)
}

fn Motion.settle(edit self, radius: Radius, drag: Drag) {
  require @state() == :settling

  // A steep coin scrapes as it rolls, so it sinks quickly at first and lingers over its shiver.
  scraping = @tilt * (@tilt + 10 * degree) / (25 * degree)
  tilt = @tilt - least_fall - scraping * drag / 1_000_000
  if tilt < last_tilt { return @stop() }
  @tilt = tilt
  @speed = slowed_by_settling(@speed)
  @whirl = max(@whirl + 1, balanced_whirl(tilt, radius))
}

pub fn slowed_by_settling(speed: Speed) -> Speed { slowed(speed, settling_drag) }

fn slowed(speed: Speed, millionths: Drag) -> Speed {
  claim result <= speed

  speed * (1_000_000 - millionths) / 1_000_000
}

pub fn Motion.stop(edit self) {
  claim @state() == :flat

  self = Motion { ..self, tilt: 0, speed: 0, whirl: 0 }
}

// A knock swings the coin round, and takes up to a quarter of its speed if it's head on.
pub fn Motion.knock(edit self, contact: Bearing, squareness: Percent) {
  claim @tilt == old @tilt and @whirl == old @whirl and @speed <= old @speed

  @contact = contact
  @speed = @speed * (400 - squareness) / 400
}

// A hit gives the coin a new speed. A spinning one is held just below the speed at which it would
// be rolling, since that would send it back a state, and change its wobble and its time.
pub fn Motion.set_off(edit self, speed: Speed) {
  require @state() is :spinning | :settling

  claim differ_only_in_speed(old self, self)
  claim @speed == if @tilt < 45 * degree { speed } else { min(speed, 40 * millimeter_a_second - 1) }

  @speed = if @state() == :spinning { min(speed, rolling_speed - 1) } else { speed }
}

pub spec fn differ_only_in_speed(one: Motion, other: Motion) -> Bool {
  (one.state(), one.tilt, one.whirl, one.contact, one.turn)
    == (other.state(), other.tilt, other.whirl, other.contact, other.turn)
}

// A coin that was hit and one that was missed are still alike a millisecond later, and neither is
// rolling. So under the same drag they stay alike, and fall flat in the same millisecond.
pub proof fn hit_keeps_time(hit: Motion, missed: Motion, radius: Radius, drag: Drag) {
  require differ_only_in_speed(hit, missed) and hit.state() != :rolling

  claim differ_only_in_speed(ticked(hit, radius, drag), ticked(missed, radius, drag))
  claim ticked(hit, radius, drag).state() != :rolling
}

spec fn ticked(motion: Motion, radius: Radius, drag: Drag) -> Motion {
  var later = motion
  later.tick(radius, drag)
  later
}

pub fn Motion.degrees(self) -> F64 { F64(@tilt) / F64(degree) }
pub fn Motion.millimeters_a_second(self) -> F64 { F64(@speed) / F64(millimeter_a_second) }
pub fn Motion.laps_a_second(self) -> F64 { F64(@whirl) / F64(lap_a_second) }
