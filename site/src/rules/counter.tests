import math { pi }
import ./currency { Kind }
import ./motion { Percent, Throw, Turn }
import ./plane { toward }
import ./samples { counter_with, grandest, moon, tide }

fn drop_at(x: F64, y: F64, kind: Kind = tide) -> Flick {
  Flick { kind, place: point(x, y), throw: :drop, strength: 0 }
}

fn roll_right_from(x: F64) -> Flick {
  Flick { kind: moon, place: point(x, 0), throw: :roll, strength: 100 }
}

fn causes(edit counter: Counter) -> List<Cause> { counter.take_events().map(event => event.cause) }

test "a rolling coin knocks on the rail, and comes back slower" {
  var counter = counter_with([roll_right_from(130)])
  counter.advance(100)
  expect causes(edit counter) is [:hit_rail(impact)] and impact.is_near(340.0, 2.0)
  expect counter.coins[0].place.x < 115.0
  expect counter.coins[0].motion.millimeters_a_second().is_near(255.0, 5.0)
}

test "a rolling coin clinks on a flat one, which stays flat" {
  var counter = counter_with([drop_at(0, 0)])
  counter.advance(10_000)
  expect causes(edit counter) == [:came_to_rest]
  _ = counter.flick(roll_right_from(-40))
  counter.advance(50)
  expect causes(edit counter) is [:flicked, :hit_coin(_), :hit_coin(_)]
  expect counter.coins.map(coin => coin.state()) == [:flat, :rolling]
  expect counter.coins[1].place.x < -40.0
}

test "a coin is only slapped once, and doesn't then come to rest as well" {
  var counter = counter_with([drop_at(0, 0)])
  counter.slap(0)
  counter.slap(0)
  counter.advance(10_000)
  expect causes(edit counter) == [:slapped]
}

test "a full counter gives up its oldest flat coin, and never a moving one" {
  var counter = counter_with(List.filled(12, drop_at(0, 0)))
  expect counter.flick(drop_at(0, 0)) is none
  counter.slap(7)
  counter.slap(3)
  expect counter.flick(drop_at(0, 0)) == 12
  expect counter.coins.map(coin => coin.id) == [0, 1, 2, 4, 5, 6, 7, 8, 9, 10, 11, 12]
}

test "a flick puts its coin down as it was thrown, and leaves a flat one while there's room" {
  var counter = counter_with([drop_at(0, 0)])
  counter.slap(0)
  flick = Flick { ..roll_right_from(-90), heading: 2.0, turn: :counterclockwise, top: :tails }
  expect counter.flick(flick) == 1
  [flat, coin] = counter.coins else panic("there are two")
  expect flat.showing() == :heads
  expect (coin.kind, coin.top, coin.state()) == (moon, :tails, :rolling)
  expect (coin.place, coin.heading, coin.motion.turn) == (point(-90, 0), 2.0, :counterclockwise)
  expect coin.motion.millimeters_a_second() == 340.0
}

test "picking up a coin takes only that one, and its id isn't used again" {
  var counter = counter_with(List.filled(3, drop_at(0, 0)))
  for id in [2, 2, 7, 0] { counter.pick_up(id) }
  expect counter.coins.map(coin => coin.id) == [1] and causes(edit counter).is_empty()
  expect counter.flick(drop_at(0, 0)) == 3
}

fn expect_tidy(counter: Counter) {
  expect counter.is_still()
  for i, coin in counter.coins {
    expect coin.place.x.abs() + coin.radius() <= 156.001
    expect coin.place.y.abs() + coin.radius() <= 82.001
    for other in counter.coins[..i] {
      expect (coin.place - other.place).length() >= coin.radius() + other.radius() - 0.1
    }
  }
}

test "twelve of the largest coins on one spot spread out" {
  (x, y) = each((0.0, 0.0), (156.0, 82.0), (0.0, -82.0), (-156.0, 0.0))
  var counter = counter_with(List.filled(12, drop_at(x, y, kind: each(moon, grandest))))
  counter.advance(10_000)
  expect_tidy(counter)
}

data Play {
  kind: Kind,
  x: i8,
  y: i8,
  throw: Throw,
  strength: Percent,
  heading: u8,
  turn: Turn,
  pause: u8,
}

test "after any flicks, the coins come to rest inside the rails and clear of each other" (
  plays: List<Play>,
) {
  set_time_limit(120s)
  var counter = Counter()
  for play in plays {
    Play { kind, throw, strength, turn, .. } = play
    place = point(F64(play.x) * 1.3, F64(play.y))
    _ = counter.flick(Flick { kind, place, throw, strength, heading: F64(play.heading), turn })
    counter.advance(play.pause)
  }

  while not counter.is_still() { counter.advance(100) }
  expect_tidy(counter)
}

test "a rolling coin's contact point keeps to its whirl until it's knocked" {
  var counter = counter_with([Flick { ..roll_right_from(90), turn: each(Turn.all) }])
  loop {
    before = copy counter.coins[0].motion
    counter.advance(1)
    after = copy counter.coins[0].motion
    moved = (after.turn.sign * (after.contact - before.contact)).floor_mod(motion.full_lap)
    is_knocked = not causes(edit counter).is_empty()
    expect (moved == after.whirl) == not is_knocked
    if is_knocked { break }
  }

  // The rail is 44 mm away, at 340 mm/s.
  expect 125 < counter.coins[0].age < 135
}

// The furthest that any contact point is said to go, in degrees, while it stays within 10° of one
// bearing. One that goes round freely is said to go those 10°.
fn longest_stall(flicks: [Flick]) -> Int {
  var counter = counter_with(flicks), longest = 0
  var stalls = counter.coins.map(coin => (Int(coin.motion.contact), 0))
  while counter.coins.any(coin => coin.state() == :rolling) {
    counter.advance(1)
    for i, coin in counter.coins {
      (bearing, said) = stalls[i]
      gap = (coin.motion.contact - bearing).abs()
      is_near = min(gap, motion.full_lap - gap) < motion.full_lap / 36
      stalls[i] = if is_near {
        (bearing, said + coin.motion.whirl)
      } else {
        (coin.motion.contact, 0)
      }

      longest = max(longest, stalls[i].1)
    }
  }

  longest * 360 / motion.full_lap
}

test "a coin that's rolled along a rail, and leans into it, still has its spark go round" {
  flick = Flick { kind: moon, place: point(-130, 82), throw: :roll, strength: 0 }
  expect longest_stall([flick]) < 45
}

// Small numbers give the grazing rolls: close to a rail, and nearly in line with it.
data Roll {
  kind: Kind,
  rail: Side,
  along: i8,
  inset: u8,
  is_reversed: Bool,
  slant: i8,
  strength: Percent,
  turn: Turn,
}

type Side = Int where 0 <= it < 4
type Rolls = List<Roll> where 1 <= it.size <= 6

test "no spark stands still while it's said to go round, whatever its coin rolls into" (
  rolls: Rolls,
) {
  set_time_limit(120s)
  flicks = rolls.map(roll => {
    bearing = F64(roll.rail) * pi / 2.0
    outward = toward(bearing)
    at_rail = outward * 200 + outward.perpendicular() * F64(roll.along)
    place = within_rails(at_rail, F64(roll.kind.design.radius())) - outward * F64(roll.inset)
    heading = bearing + (if roll.is_reversed { -pi } else { pi }) / 2.0 + F64(roll.slant) / 80.0
    Flick {
      kind: roll.kind,
      place,
      throw: :roll,
      strength: roll.strength,
      heading,
      turn: roll.turn,
    }
  })

  expect longest_stall(flicks) < 45
}
