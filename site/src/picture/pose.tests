import ../rules/coin { Flick }
import ../rules/currency { Kind }
import ../rules/motion { Throw, Turn }
import ./outline { outline }
import ../rules/samples { assorted, moon }

fn coin_after(ticks: Int, throw: Throw, turn: Turn) -> Coin {
  var coin = Coin(0, Flick { kind: moon, place: point(0, 0), throw, strength: 50, turn })
  for _ in 0..ticks { coin.tick() }
  coin
}

// From a face's center to a point of its picture, on which the radius is 1.
fn offset_in(pose: Pose, on_face: Point) -> Spot { pose.right * on_face.x + pose.foot * on_face.y }

test "the contact point is on the counter, and none of the rim is below it" (
  ticks: u16,
  throw: Throw,
  turn: Turn,
) {
  pose = Pose(coin_after(ticks / 4, throw, turn), Camera.fitting(900, 434))
  expect pose.contact.z.abs() < 1e-9
  expect outline(:smooth).all(corner => (pose.lower + offset_in(pose, corner)).z > -1e-9)
}

test "the rim doesn't slip where it touches" {
  camera = each(Camera.fitting(900, 434), Camera.fitting(368, 552))
  var coin = coin_after(each(10, 2000), each(Throw.roll, Throw.drop), each(Turn.all))
  before = Pose(coin, camera)
  spoke = before.contact - before.lower
  touching = point(spoke.dot(before.right), spoke.dot(before.foot)) / (22 * 22)
  coin.tick()
  after = Pose(coin, camera)
  slip = (after.lower + offset_in(after, touching) - before.contact).length()
  expect slip < 0.02 * (after.contact - before.contact).length()
}

test "a coin that leans toward the eye shows its underside, and its top once it's flat" {
  (top, under) = each((Face.heads, Face.tails), (Face.tails, Face.heads))

  // Each heading is toward the viewer's right, so a clockwise curve comes toward them.
  (camera, heading) = each((Camera.fitting(900, 434), 0.0), (Camera.fitting(368, 552), -pi / 2.0))
  (turn, seen) = each((Turn.clockwise, under), (Turn.counterclockwise, top))
  flick = Flick { kind: moon, place: point(0, 0), throw: :roll, strength: 0, heading, turn, top }
  var coin = Coin(0, flick)
  expect Pose(coin, camera).face_seen(top, camera) == seen
  coin.slap()
  expect Pose(coin, camera).face_seen(top, camera) == top
}

// Pixels all over both faces of a coin, out to its rim.
fn pixels_on(coin: Coin, camera: Camera) -> List<Point> {
  pose = Pose(coin, camera)
  spots = [0.0, 0.5, 1.0].flat_map(share => outline(:smooth).map(at => offset_in(pose, at * share)))
  [pose.lower, pose.upper].flat_map(center => spots.map(spot => camera.pixel(center + spot)))
}

fn flat_coin(id: Int, kind: Kind, place: Point) -> Coin {
  var coin = Coin(id, Flick { kind, place, throw: :drop, strength: 0 })
  coin.slap()
  coin
}

test "a finger anywhere on a moving coin finds it, whatever lies flat around it" (
  kind: Kind,
  neighbor: Kind,
  throw: Throw,
  ticks: u16,
  side: u8,
) {
  camera = each(Camera.fitting(900, 434), Camera.fitting(368, 552))
  var coin = Coin(0, Flick { kind, place: point(0, 0), throw, strength: 0 })
  for _ in 0..ticks / 8 {
    if coin.motion.degrees() > 0.2 { coin.tick() }
  }

  coin.slide(-coin.place)
  ring = List.filled_by(4, i => toward(F64(side) + F64(i) * pi / 2.0))
  flat = ring.map(
    way => flat_coin(1, neighbor, way * F64(kind.design.radius() + neighbor.design.radius()))
  )
  coins = flat[..2] + [coin] + flat[2..]
  expect pixels_on(coin, camera).all(pixel => coin_at(pixel, coins, camera)?.id == 0)

  // Once it's low, it no longer sweeps over its neighbors.
  if coin.motion.degrees() < 10.0 {
    for other in flat {
      expect coin_at(camera.pixel(Pose(other, camera).upper), coins, camera)?.id == 1
    }
  }
}

test "a finger anywhere on a flat coin finds it, and one that's 5 mm clear of it doesn't" {
  camera = each(Camera.fitting(900, 434), Camera.fitting(368, 552))
  coin = flat_coin(0, each(assorted), point(20, -30))
  expect pixels_on(coin, camera).all(pixel => coin_at(pixel, [coin], camera)?.id == 0)
  for way in outline(:smooth) {
    clear = camera.pixel(camera.spot(coin.place + way * (coin.radius() + 5.0)))
    expect coin_at(clear, [coin], camera) is none
  }
}

// A thick coin looks larger when it's on its rim.
fn size_of(kind: Kind) -> F64 { (F64(kind.design.diameter) + kind.design.thickness()) / 2.0 }

test "where two spinning coins overlap, a finger finds the one that's nearer for its size" {
  camera = each(Camera.fitting(900, 434), Camera.fitting(368, 552))
  (back, front, front_id) = (each(assorted), each(assorted), each(0, 1))

  // Any further apart, a small coin in front of a large one wouldn't overlap it.
  distance = 0.8 * F64(back.design.radius() + front.design.radius())
  apart = toward(pi / 2.0 - camera.yaw) * distance
  coins = [(1 - front_id, back, point(0, 0)), (front_id, front, apart)].map(((id, kind, place)) => {
    Coin(id, Flick { kind, place, throw: :spin, strength: 0 })
  })

  [from, to] = coins.map(coin => {
    pose = Pose(coin, camera)
    camera.pixel((pose.lower + pose.upper) / 2)
  }) else panic("there are two")

  // At this share of the way, it's as far from each middle for that coin's size.
  even = size_of(back) / (size_of(back) + size_of(front))
  for (share, nearer) in [(even - 0.02, coins[0]), (even + 0.02, coins[1])] {
    pixel = from.mix(to, share)
    expect coins.all(coin => coin_at(pixel, [coin], camera) is not none)
    expect coin_at(pixel, coins.sorted_by(coin => coin.id), camera)?.id == nearer.id
  }
}
