// These tests roll one coin into another. The one that's hit is the first on the counter.
import math { pi }
import ./coin { Coin, Flick }
import ./counter { Counter }
import ./currency { Kind }
import ./ledger { Ledger }
import ./motion { Percent, Throw, Turn }
import ./plane { Point, angle_of, point, toward }
import ./samples { assorted, counter_with, minnow, moon, tide }
import ./surface { Surface }

// A tap drops a coin at full strength.
fn tapped(x: F64, kind: Kind = moon) -> Flick {
  Flick { kind, place: point(x, 0), throw: :drop, strength: 100 }
}

const spun = Flick { kind: moon, place: point(0, 0), throw: :spin, strength: 60 }

fn speed_of(coin: Coin) -> F64 { coin.motion.millimeters_a_second() }

// Lets a roller go at the first coin's left side, heading `slant` degrees off its center. It's
// slapped and taken off just after the knock, and what's returned is how it was then.
fn roll_in(
  edit counter: Counter,
  kind: Kind = minnow,
  strength: Percent = 80,
  slant: F64 = 0.0,
  turn: Turn = :clockwise,
) -> Coin {
  place = counter.coins[0].place - point(counter.coins[0].radius() + F64(kind.design.radius()), 0)
  flick = Flick { kind, place, throw: :roll, strength, heading: slant.to_radians(), turn }
  id = counter.flick(flick) else panic("there's room")
  counter.advance(1)
  roller = counter.find(id) else panic("it was just flicked")
  counter.slap(id)
  counter.pick_up(id)
  _ = counter.take_events()
  roller
}

fn expect_near(place: Point, x: F64) { expect place.x.is_near(x, 1.0) and place.y.abs() < 1.0 }

fn ledger_of(edit counter: Counter) -> Ledger {
  var ledger = Ledger {}
  for event in counter.take_events() { ledger.enter(event) }
  ledger
}

test "a settling Moon skids 50 mm from a roller of any size, and runs as long as it would have" {
  var counter = counter_with([tapped(-30)], after: 1000)
  _ = roll_in(edit counter, kind: each(assorted), turn: each(Turn.all))
  expect speed_of(counter.coins[0]).is_near(150.0, 0.5) and counter.coins[0].state() == :settling
  counter.advance(10_000)
  expect_near(counter.coins[0].place, 20)
  expect counter.coins[0].age / 100 == 95
  expect counter.coins[0].age == counter_with([tapped(-30)], after: 10_000).coins[0].age
}

test "a skid crosses a seam, and the record is for the slab where it ends" {
  var counter = counter_with([tapped(20)], after: 1000)
  _ = roll_in(edit counter, strength: 100)
  expect speed_of(counter.coins[0]).is_near(170.0, 0.5) and counter.coins[0].surface() == :glass
  counter.advance(10_000)
  expect_near(counter.coins[0].place, 77)
  ledger = ledger_of(edit counter)
  expect ledger.longest(:moon, :stone) is some(time) and time / 100 == 77
  expect ledger.longest(:moon, :glass) is none
}

test "a skidding coin bounces off a rail, and skids back" {
  // The right rail is at 156 mm, and a Moon's rim is 22 mm from its center.
  var counter = counter_with([tapped(114)], after: 1000)
  _ = roll_in(edit counter)
  while toward(counter.coins[0].heading).x > 0.0 { counter.advance(1) }
  expect counter.take_events().map(event => event.cause) is [:hit_rail(impact)]
    and impact.is_near(90.0, 1.0)
  expect speed_of(counter.coins[0]).is_near(67.0, 1.0)
  counter.advance(10_000)
  expect_near(counter.coins[0].place, 112)
  expect counter.coins[0].age / 100 == 72
}

test "a glancing hit sends a coin along the line between their centers, and more slowly" {
  var counter = counter_with([tapped(0)], after: 1000)
  _ = roll_in(edit counter, slant: each(-60.0, 60.0), turn: each(Turn.all))
  expect 68.0 <= speed_of(counter.coins[0]) <= 82.0
  counter.advance(10_000)
  expect 23.0 <= counter.coins[0].place.x <= 27.0 and counter.coins[0].place.y.abs() < 1.0
}

test "a spinning coin that's hit keeps its tilt and its laps, and wanders and slows as any does" {
  var counter = counter_with([spun], after: 5000)
  _ = roll_in(edit counter, strength: 0, slant: each(-65.0, 65.0), turn: each(Turn.all))
  (hit, missed) = (copy counter.coins[0], counter_with([spun], after: 5001).coins[0])
  expect 26.0 <= speed_of(hit) <= 33.0 and hit.heading.abs() < 0.05
  expect (hit.motion.tilt, hit.motion.whirl) == (missed.motion.tilt, missed.motion.whirl)

  // In a second a spinner turns by 1.3 radians, and keeps 78% of its speed.
  counter.advance(1000)
  expect (counter.coins[0].heading - hit.heading).is_near(1.3, 0.001)
  expect speed_of(counter.coins[0]).is_near(0.78 * speed_of(hit), 0.5)

  // It curls up as it settles, like any other.
  while counter.coins[0].state() == :spinning { counter.advance(1) }
  before = counter.coins[0].heading
  counter.advance(200)
  expect counter.coins[0].heading - before > pi
}

test "a spinning coin that's hit hard sets off as fast as it can without rolling" {
  var counter = counter_with([spun], after: 5000)
  _ = roll_in(edit counter, strength: each(0, 100))
  expect counter.coins[0].state() == :spinning and counter.coins[0].motion.speed == 39_999
  expect counter.coins[0].heading.abs() < 0.05
}

test "a slap stops a skid where it is, and it's tallied but sets no record" {
  var counter = counter_with([tapped(-30)], after: 1000)
  _ = roll_in(edit counter)
  counter.advance(100)
  counter.slap(0)
  slapped_at = counter.coins[0].place
  expect_near(slapped_at, -17)
  counter.advance(10_000)
  expect counter.coins[0].place == slapped_at and counter.coins[0].showing() == :heads
  expect ledger_of(edit counter) == Ledger { heads: 1 }
}

test "a skidding coin bounces off a settling one, and hands on no speed" {
  var counter = counter_with([tapped(-30), tapped(16, kind: tide)], after: 1000)
  _ = roll_in(edit counter)
  counter.advance(10_000)

  // It meets the Tide at 120 mm/s, and leaves at 90, which takes it 30 mm back.
  expect counter.coins[0].place.x.is_near(-50.0, 1.0)
  expect (counter.coins[1].place - point(16, 0)).length() < 1.0
}

test "a flat coin takes no speed from a roller" {
  var counter = counter_with([tapped(0, kind: minnow)], after: 10_000)
  _ = roll_in(edit counter, kind: moon, strength: 100)
  counter.advance(10_000)
  expect counter.coins[0].place.length() < 1.0
}

test "the roller bounces off a coin that it hits just as it does off a flat one" {
  (slant, turn) = (each(0.0, 45.0, -80.0), each(Turn.all))
  var settling = counter_with([tapped(0)], after: 1000)
  var flat = counter_with([tapped(0)], after: 10_000)
  roller = roll_in(edit settling, slant: slant, turn: turn)
  twin = roll_in(edit flat, slant: slant, turn: turn)
  expect (roller.motion, roller.place, roller.heading) == (twin.motion, twin.place, twin.heading)
  expect speed_of(roller) < 280.0
}

test "a coin is hit whether it was flicked before the roller or after it" {
  roll = Flick { kind: minnow, place: point(-33, 0), throw: :roll, strength: 80 }
  expect speed_of(counter_with([roll, tapped(0)], after: 1).coins[1]).is_near(150.0, 0.5)
}

test "two rolling coins only bounce" {
  slow = Flick { kind: moon, place: point(0, 0), throw: :roll, strength: 0, heading: pi / 2.0 }
  var counter = counter_with([slow])
  roller = roll_in(edit counter, strength: 100)
  expect speed_of(counter.coins[0]) < 140.0 and speed_of(roller).is_near(255.0, 2.0)
  expect toward(counter.coins[0].heading).y > 0.9
}

// The Moon has come back off the rail at 112 mm/s, and would leave a head-on bounce at 84.
test "a second hit replaces a coin's speed only if it's more than the coin had before the knock" {
  (strength, expected) = each((0, 84.0), (30, 84.0), (50, 120.0))
  var counter = counter_with([tapped(133.5)], after: 1000)
  _ = roll_in(edit counter)
  counter.advance(4)
  expect toward(counter.coins[0].heading).x < -0.99
  _ = roll_in(edit counter, strength: strength)
  expect speed_of(counter.coins[0]).is_near(expected, 2.0)
  expect toward(counter.coins[0].heading).x > 0.99
}

test "a roller that's leaving hands on nothing, though it overlaps" {
  leaving = Flick { kind: minnow, place: point(-20, 0), throw: :roll, strength: 100, heading: pi }
  expect counter_with([tapped(0), leaving], after: 1).coins[0].motion.speed == 0
}

test "on its own slab a coin that's hit leans, wobbles and ends just as one that's missed" (
  kind: Kind,
  roller: Kind,
  is_spun: Bool,
  strength: Percent,
  wait: u8,
  slant: i8,
  turn: Turn,
) {
  set_time_limit(120s)
  throw = if is_spun { Throw.spin } else { Throw.drop }
  flick = Flick { kind, place: point(if is_spun { 0 } else { -30 }, 0), throw, strength: 0, turn }
  var missed = counter_with([flick], after: 10 * Int(wait)), hit = copy missed
  _ = roll_in(edit hit, kind: roller, strength: strength, slant: F64(slant) / 2.0)
  missed.advance(1)
  loop {
    (coin, twin) = (hit.coins[0], missed.coins[0])
    if coin.surface() != twin.surface() { break }
    expect (coin.state(), coin.age, coin.showing()) == (twin.state(), twin.age, twin.showing())
    expect (coin.motion.tilt, coin.motion.whirl) == (twin.motion.tilt, twin.motion.whirl)
    expect coin.motion.contact == twin.motion.contact
    if not is_spun {
      expect (coin.rolled, coin.face_rate()) == (twin.rolled, twin.face_rate())
    }

    if not coin.is_moving() { break }
    hit.advance(1)
    missed.advance(1)
  }
}

// A Moon that's rolled at the front rail. It's settling 4.5 s later, and still going at 63 mm/s.
const bowled = Flick {
  kind: moon,
  place: point(0, 0),
  throw: :roll,
  strength: 100,
  heading: pi / 2.0,
}

// The turns of its face and the clicks of its ridges in a second.
fn rates_of(coin: Coin) -> Text {
  clicks = coin.rim_rate() * F64(coin.kind.design.edge.bumps)
  "{coin.face_rate().to_fixed(2)} turns, {clicks.to_fixed(0)} clicks"
}

test "a rolled Moon that's hit as it settles keeps its face's turns and its clicks" {
  var counter = counter_with([bowled], after: 4500)
  expect counter.coins[0].state() == :settling and speed_of(counter.coins[0]).is_near(63.0, 0.5)
  _ = roll_in(edit counter, strength: 100)
  expect speed_of(counter.coins[0]).is_near(170.0, 0.5)
  expect rates_of(counter.coins[0]) == "0.84 turns, 424 clicks"
  counter.advance(500)
  expect rates_of(counter.coins[0]) == "0.89 turns, 467 clicks"
  counter.advance(10_000)
  expect counter.coins[0].place.x.is_near(58.0, 0.5) and counter.coins[0].surface() == :stone
  expect counter.coins[0].age == 12_051
}

test "a gentle roller makes a rolled Moon skid or only bounce, and either way its face turns alike" {
  (slant, speed) = each((0.0, 70.0), (45.0, 48.0), (-45.0, 48.0))
  var counter = counter_with([bowled], after: 4500)
  _ = roll_in(edit counter, strength: 0, slant: slant)
  touched = copy counter.coins[0]
  expect speed_of(touched).is_near(speed, 0.5) and touched.face_rate().to_fixed(2) == "0.84"
  counter.advance(500)
  expect counter.coins[0].face_rate().to_fixed(2) == "0.89"
  expect (counter.coins[0].heading == touched.heading) == (slant == 0.0)
  counter.advance(10_000)
  moved = counter.coins[0].place - touched.place
  if slant == 0.0 { expect_near(moved, 23) } else { expect moved.length() < 2.0 }
  expect counter.coins[0].age == 14_011
}

test "a hit leaves a dropped coin's face as it was, but changes how a spinning one's turns" {
  (flick, wait, missed, hit) = each(
    (Flick { ..tapped(0), strength: 60 }, 1000, "0.69", "0.69"),
    (Flick { ..spun, kind: minnow }, 5000, "2.20", "1.67"),
  )
  var counter = counter_with([flick], after: wait)
  _ = roll_in(edit counter, strength: 100)
  expect counter_with([flick], after: wait + 1).coins[0].face_rate().to_fixed(2) == missed
  expect counter.coins[0].face_rate().to_fixed(2) == hit
}

data Knock { roller: Kind, strength: Percent, slant: i8, pause: u8 }
type Knocks = List<Knock> where it.size <= 4

// Lets a roller go so that it overlaps the first coin, from the side that's clear of the rails.
fn knock_into(edit counter: Counter, knock: Knock) {
  target = copy counter.coins[0]
  heading = angle_of(target.place)
  place =
    target.place - toward(heading) * (target.radius() + F64(knock.roller.design.radius()) - 4.0)
  aim = heading + F64(knock.slant).to_radians()
  _ = counter.flick(Flick {
    kind: knock.roller,
    place,
    throw: :roll,
    strength: knock.strength,
    heading: aim,
  })
}

// A millisecond's drag is that of the slab where it ends, which is less than a millimeter away.
fn will_share_a_slab(one: Coin, other: Coin) -> Bool {
  [one, other].all(coin => {
    [point(-1, 0), point(1, 0)].all(step => Surface.under(coin.place + step) == one.surface())
  })
}

// The twin isn't on any counter, so it meets no coin and no rail. The rollers stay, and may hit
// again or lie in the way.
fn expect_to_turn_as_if_missed(flick: Flick, wait: Size, first: Knock, later: [Knock]) {
  var counter = counter_with([flick])
  while counter.coins[0].state() != :settling { counter.advance(1) }
  counter.advance(wait)
  var twin = copy counter.coins[0]
  for i, knock in [first] + later {
    knock_into(edit counter, knock)
    for _ in 0..(if i < later.size { 1 + Int(knock.pause) } else { 1500 }) {
      if not will_share_a_slab(counter.coins[0], twin) { return }
      counter.advance(1)
      twin.tick()
      coin = counter.coins[0]
      expect (coin.face_rate(), coin.rim_rate(), coin.rolled)
        == (twin.face_rate(), twin.rim_rate(), twin.rolled)
    }
  }
}

test "however a settling coin was thrown and is knocked about, its face turns as if it were missed" (
  kind: Kind,
  throw: Throw,
  strength: Percent,
  x: i8,
  y: i8,
  heading: i8,
  wait: u8,
  first: Knock,
  later: Knocks,
) {
  set_time_limit(120s)
  flick = Flick { kind, place: point(F64(x), F64(y)), throw, strength, heading: F64(heading) }
  expect_to_turn_as_if_missed(flick, wait, first, later)
}

// It's going at over 70 mm/s, and so takes no speed from the gentlest roller.
test "a settling coin that's hit too gently to be sent off still turns as if it were missed" {
  gentle = Knock { roller: minnow, strength: 0, slant: each(-40, 0, 40), pause: 0 }
  flick = Flick { ..bowled, place: point(each(-40.0, 0.0, 40.0), 0), turn: each(Turn.all) }
  expect_to_turn_as_if_missed(flick, each(0, 60, 120), gentle, [])
}

// A roll still has speed as it settles, and mustn't skid. The figures are the program's own, and
// pin its whole course, since a skid would move its end.
test "a rolled or spun coin that meets no other curls to its end, and doesn't skid" {
  (throw, age, end, rolled) = each(
    (Throw.roll, 10_086, point(127.643, -21.905), 790.506),
    (Throw.spin, 10_633, point(-62.174, 21.160), 646.085),
  )
  flick = Flick { kind: moon, place: point(-60, 10), throw, strength: 70, heading: 0.5 }
  coin = counter_with([flick], after: 11_000).coins[0]
  expect coin.age == age
    and (coin.place - end).length() < 0.01
    and coin.rolled.is_near(rolled, 0.01)
}
