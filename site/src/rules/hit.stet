// How coins knock together. Any coin bounces, but a roller also hits one that's spinning or
// settling, and may send it off. README.md has the rules, under "Hits".
part of coin

// A hit is gentle if the coin is already going as fast as it would be sent, and so only bounces.
type Hit = gentle | sends_off(speed: Speed, heading: F64)

// What's left of a hit on a settling coin, until that's flat. Any hit makes its rim slip, so that
// its face turns as if it had been missed. A spinning coin keeps nothing of a hit but its new
// course.
pub data Slip {
  // The speed that it would have if it had been missed, and had met nothing since.
  missed_speed: Speed,
  // Whether it has been sent off, and so goes straight. After only gentle hits it still curls.
  is_skidding: Bool,
}

fn Coin.is_skidding(self) -> Bool { @slip is some(slip) and slip.is_skidding }

// How much travel the rim rolls through.
fn Coin.rim_speed(self) -> Speed { @slip?.missed_speed else @motion.speed }

// What's left a millisecond later, when the coin is in this state.
fn Slip.after_tick(self, state: State) -> Slip? {
  if state == :flat { return none }
  Slip { ..self, missed_speed: slowed_by_settling(@missed_speed) }
}

// Pushes `one` along `normal` and `other` the opposite way, and returns the speed of the impact.
pub fn knock_together(edit one: Coin, edit other: Coin, normal: Point, distance: F64) -> F64 {
  // Both hits go by how the coins were before either is knocked.
  (one_hit, other_hit) = (one.hit_from(other), other.hit_from(one))
  one.take_knock(one_hit, normal, distance) + other.take_knock(other_hit, -normal, distance)
}

// A rolling coin hands a spinning or settling one half of the speed that it has toward it.
fn Coin.hit_from(self, other: Coin) -> Hit? {
  claim (result is not none) == (other.state() == :rolling and @state() is :spinning | :settling)
  claim if result is some(:sends_off(speed, _)) { @motion.speed < speed <= other.motion.speed / 2 }

  if other.state() != :rolling or @state() is :rolling | :flat { return none }
  away = (@place - other.place).normalize() else return :gentle
  half = other.motion.speed / 2
  speed = (toward(other.heading).dot(away) * F64(half)).to_int_clamped(0, half)
  if speed > @motion.speed { :sends_off(speed, angle_of(away)) } else { :gentle }
}

// The rim keeps the speed from before the bounce, and being sent off then replaces the bounce.
fn Coin.take_knock(edit self, hit: Hit?, normal: Point, distance: F64) -> F64 {
  require hit is none or @state() is :spinning | :settling

  // A coin skids just when it has been sent off as it settles, by this knock or an earlier one.
  claim @is_skidding()
    == (old @is_skidding() or (hit is some(:sends_off(_, _)) and @state() == :settling))

  if hit is not none and @state() == :settling {
    is_skidding = @is_skidding() or hit is some(:sends_off(_, _))
    @slip = Slip { missed_speed: @rim_speed(), is_skidding }
  }

  impact = @push(normal, distance)
  if hit is some(:sends_off(speed, heading)) { @set_off(speed, heading) }
  impact
}

fn Coin.set_off(edit self, speed: Speed, heading: F64) {
  require @state() is :spinning | :settling

  // Nothing changes but how fast it travels, and which way.
  claim identical(self, Coin { ..old self, motion: @motion, heading })
  claim differ_only_in_speed(old @motion, @motion)

  @motion.set_off(speed)
  @heading = heading
}
