// A coin on the counter, which is a motion with a place, a kind and two faces.
import math { pi, tau }
import ./currency { Design, Face, Kind }
import ./motion {
  Drag, Motion, Percent, Speed, State, Throw, Turn, differ_only_in_speed, full_lap, greatest_fall,
  last_stretch, least_fall, millimeter_a_second, slowed_by_settling, upright,
}
import ./plane { Point, angle_of, bearing_of, toward }
import ./surface { Surface, within_rails }

part hit

pub const tick_seconds = 0.001
pub const ticks_a_minute = 60_000

// An upright spinner wanders in a curve of this many radians a second.
const wander = 1.3

// A rolling coin leaves even a graze at about this sine, which is 20°. If it only reflected, one
// that leans into a rail would slide along it with its contact point stuck.
const least_rebound = 0.35

// All that decides how a coin will move, including its luck.
pub data Flick {
  kind: Kind,
  place: Point,
  throw: Throw,
  strength: Percent,
  heading: F64 = 0.0,
  turn: Turn = :clockwise,
  top: Face = :heads,
}

pub type Coin {
  pub readonly id: Int,
  pub readonly kind: Kind,
  // The face that leans toward the ceiling.
  pub readonly top: Face,
  pub readonly motion: Motion,
  // How many milliseconds it has spent moving.
  pub readonly age: Int,
  // The point beneath its center.
  pub readonly place: Point,
  pub readonly heading: F64,
  // This is none until a roller hits it while it's settling.
  pub readonly slip: Slip? = none,
  // How far the contact point has traveled round the coin's own rim, in radians.
  pub readonly rolled: F64,
  // Its age when a knock last made its contact point jump, or -1 if none has.
  pub readonly swung_at: Int = -1,
  // Its whirl in each millisecond so far, which only the proofs remember.
  whirls: ProofOnly<List<Int>> = proof_only([]),
}
  // Time costs a moving coin its tilt, so no coin ever moves for more than a minute.
  claim if @motion.tilt > 0 { @motion.tilt + @age * least_fall <= upright }
  claim 0 <= @age <= ticks_a_minute
  claim @swung_at <= @age
  claim if @slip is not none { @state() == :settling }
  claim @whirls.size == @age
  claim if @age > 0 and @motion.tilt > 0 { @whirls.last() == @motion.whirl }

// Whether the contact point has gone round by just the whirl of each millisecond in between. Only a
// knock can move it otherwise, and only if the coin is rolling.
pub spec fn has_whirled(before: Coin, after: Coin) -> Bool {
  swept = after.whirls.sum() - before.whirls.sum()
  after.motion.turn == before.motion.turn
    and before.whirls.is_prefix_of(after.whirls)
    and after.swung_at >= before.swung_at
    and if before.state() != :rolling or after.swung_at < before.age {
      after.motion.contact
        == (before.motion.contact + before.motion.turn.sign * swept).floor_mod(full_lap)
    }
}

pub fn Coin.new(id: Int, flick: Flick) -> Coin {
  claim result.id == id and result.kind == flick.kind and result.top == flick.top
  claim result.is_moving() and result.slip is none
  claim result.age == 0 and result.motion.turn == flick.turn
  claim result.motion == Motion(
    flick.throw,
    flick.strength,
    flick.kind.design.radius(),
    result.motion.contact,
    flick.turn,
  )
  claim identical(result.heading, flick.heading)
  claim identical(result.place, within_rails(flick.place, result.radius()))

  Flick { kind, throw, strength, heading, turn, top, .. } = flick
  motion = Motion(throw, strength, kind.design.radius(), contact_for(heading, turn), turn)
  place = within_rails(flick.place, F64(kind.design.radius()))
  Coin { id, kind, top, motion, age: 0, place, heading, rolled: 0.0 }
}

// A coin leans into its curve, so it touches the counter on the outer side of its path.
fn contact_for(heading: F64, turn: Turn) -> motion.Bearing {
  bearing_of(heading - F64(turn.sign) * pi / 2.0)
}

pub fn Coin.state(self) -> State { @motion.state() }
pub fn Coin.is_moving(self) -> Bool { @state() != :flat }
pub fn Coin.radius(self) -> F64 { F64(@kind.design.radius()) }
pub fn Coin.tilt(self) -> F64 { @motion.degrees().to_radians() }

pub fn Coin.showing(self) -> Face? {
  claim (result is not none) == (@motion.tilt == 0)
  claim if result is some(face) { face == @top }

  if @is_moving() { none } else { @top }
}

// A coin that straddles a seam counts as being on the slab beneath its center.
pub fn Coin.surface(self) -> Surface { Surface.under(@place) }

// How many times a second the contact point goes round the coin's own rim. The rim covers as much
// ground as the contact point does, or would have done but for a hit.
pub fn Coin.rim_rate(self) -> F64 {
  travel = F64(@rim_speed()) / F64(millimeter_a_second)
  @motion.laps_a_second() * @tilt().cos() + travel / (tau * @radius())
}

// How many times a second the face turns. The circle that a low coin traces is nearly as long as
// its rim, so each lap leaves the face almost where it was.
pub fn Coin.face_rate(self) -> F64 { (@motion.laps_a_second() - @rim_rate()).abs() }

// A small, soft or rough coin loses its tilt sooner.
fn drag_on(surface: Surface, design: Design) -> Drag {
  claim result <= motion.greatest_drag

  Int(surface.drag) * design.metal.softness * design.edge.roughness / 625 / design.radius()
}

// Lets one millisecond pass.
pub fn Coin.tick(edit self) {
  claim @id == old @id and @kind == old @kind and @top == old @top
  claim @motion.tilt <= max(0, old @motion.tilt - least_fall)
  claim last_stretch(@motion) >= last_stretch(old @motion) - greatest_fall
  claim has_whirled(old self, self) and @swung_at == old @swung_at
  claim @is_skidding() == (old @is_skidding() and @is_moving())
  claim if old @is_skidding() { identical(@heading, old @heading) }

  // A rim that slips goes on slipping, and slows just as the missed coin would.
  claim if old @slip is some(slip) and @is_moving() {
    @slip?.missed_speed == slip.missed_speed * 997 / 1000
  }

  if not @is_moving() { return }
  turning = if @state() == :spinning { wander } else { @motion.laps_a_second() * tau }
  if not @is_skidding() { @heading += F64(@motion.turn.sign) * turning * tick_seconds }
  @place += toward(@heading) * (@motion.millimeters_a_second() * tick_seconds)
  @rolled += @rim_rate() * tau * tick_seconds
  drag = drag_on(@surface(), @kind.design)
  @motion.tick(@kind.design.radius(), drag)
  if @slip is some(slip) { @slip = slip.after_tick(@motion.state()) }
  @age += 1
  @whirls = proof_only(@whirls + [@motion.whirl])
}

// Moves it along `normal`, out of whatever it has run into, and returns the speed of the impact.
pub fn Coin.push(edit self, normal: Point, distance: F64) -> F64 {
  @slide(normal * distance)
  @bounce(normal)
}

pub fn Coin.slide(edit self, by: Point) {
  claim @id == old @id and @kind == old @kind and @top == old @top and @motion == old @motion

  @place += by
}

// Bounces off something that pushes it along `normal`. Returns the speed at which they met, which
// is 0 if the coin was already leaving.
fn Coin.bounce(edit self, normal: Point) -> F64 {
  claim @id == old @id and @kind == old @kind and @top == old @top
  claim @motion.tilt == old @motion.tilt
  claim has_whirled(old self, self)

  direction = toward(@heading)
  squareness = -direction.dot(normal)
  if squareness <= 0.0 or @motion.speed == 0 { return 0.0 }
  impact = squareness * @motion.millimeters_a_second()

  // Only a rolling coin has to face the way that it's going.
  is_swung = @state() == :rolling
  rebound = if is_swung { max(squareness, least_rebound) } else { squareness }
  @heading = angle_of(direction + normal * (squareness + rebound))
  contact = if is_swung { contact_for(@heading, @motion.turn) } else { @motion.contact }
  if is_swung { @swung_at = @age }
  @motion.knock(contact, (rebound * 100.0).to_int_clamped(0, 100))
  impact
}

pub fn Coin.slap(edit self) {
  claim @id == old @id and @kind == old @kind and @showing() == old @top

  @motion.stop()
  @slip = none
}
