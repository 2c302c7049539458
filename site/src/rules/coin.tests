import ./plane { point, radians }
import ./currency { first_six }
import ./samples { assorted, briefest, design_of, grandest, trial_of, moon, tide }

fn at_rest(flick: Flick) -> Coin {
  var coin = Coin(0, flick)
  while coin.is_moving() { coin.tick() }
  coin
}

fn spin_time(kind: Kind, surface: Surface, strength: Percent = 50) -> Int {
  at_rest(Flick { kind, place: surface.center(), throw: :spin, strength }).age
}

test "every coin spins longest on glass and shortest on wood" {
  kind = each(assorted)
  expect spin_time(kind, :wood) < spin_time(kind, :stone) < spin_time(kind, :glass)
}

test "a harder spin lasts longer, and none is over in a blink or tries the patience" {
  (kind, surface) = (each(first_six), each(Surface.all))
  expect 2000 < spin_time(kind, surface, 0) < spin_time(kind, surface, 100) < 30_000
}

test "a coin shows a face only once it's flat" {
  top = each(Face.all)
  flick = Flick { kind: tide, place: point(0, 0), throw: :drop, strength: 0, top }
  expect Coin(0, flick).showing() is none
  expect at_rest(flick).showing() == top
}

test "as a coin settles, its contact point races and its face turns lazily" {
  var coin = Coin(0, Flick { kind: each(assorted), place: point(0, 0), throw: :drop, strength: 50 })
  var last = copy coin
  loop {
    coin.tick()
    if not coin.is_moving() { break }
    if coin.age % 10 != 0 { continue }
    expect coin.face_rate() < last.face_rate()
    expect coin.motion.whirl > last.motion.whirl
    last = coin
  }

  expect last.motion.laps_a_second() > 90.0 and last.face_rate() < 0.001
}

test "a rolling coin sets off where it's aimed, and curves to the side that it leans to" {
  turn = each(Turn.all)
  var coin = Coin(0, Flick { kind: moon, place: point(-40, 0), throw: :roll, strength: 20, turn })
  for _ in 0..400 { coin.tick() }

  // It has had 0.4 seconds at nearly 180 mm/s, along a seventh of a circle.
  expect coin.place.x.is_near(22.0, 2.0)
  lean = -toward(radians(coin.motion.contact))
  expect coin.place.y * F64(turn.sign) > 5.0
  expect toward(coin.heading).cross(lean).is_near(F64(turn.sign), 0.001)
}

test "a coin that's put down over a rail is moved inside it" {
  coin = Coin(0, Flick { kind: moon, place: point(900, -900), throw: :drop, strength: 0 })
  expect coin.place == point(134, -60) and coin.surface() == :stone
}

test "a design spins for as long as its size, metal and edge say" {
  (design, tenths) = each(
    (moon.design, 229),
    (design_of(44, 32, :gold, :milled), 206),
    (design_of(30, 32, :silver, :milled), 176),
    (design_of(44, 32, :silver, :faceted), 168),
  )
  expect spin_time(trial_of(design), :glass, 60) / 100 == tenths
}

expect spin_time(briefest, :wood, 60) / 100 == 27
expect spin_time(grandest, :glass, 100) / 100 == 305

test "a name, an emblem, a hole and a value change nothing of how a coin moves" (
  kind: Kind,
  looks: Kind,
  throw: Throw,
) {
  Design { emblem, has_hole, value, .. } = looks.design
  [plain, altered] = [
    kind,
    Kind { ..looks, design: Design { ..kind.design, emblem, has_hole, value } },
  ].map(thrown => at_rest(Flick { kind: thrown, place: point(-100, 0), throw, strength: 0 }))
    else panic("there are two")
  expect (altered.age, altered.place, altered.motion) == (plain.age, plain.place, plain.motion)
}
