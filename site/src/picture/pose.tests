import math { pi }
import ../rules/coin { Flick }
import ../rules/motion { Throw, Turn }
import ../rules/plane { point }
import ./outline { outline }

fn coin_after(ticks: Int, throw: Throw, turn: Turn) -> Coin {
  var coin = Coin(0, Flick { kind: :moon, place: point(0, 0), throw, strength: 50, turn })
  for _ in 0..ticks { coin.tick() }
  coin
}

test "the contact point is on the counter, and none of the rim is below it" (
  ticks: u16,
  throw: Throw,
  turn: Turn,
) {
  pose = Pose(coin_after(ticks / 4, throw, turn), Camera.fitting(900, 434))
  expect pose.contact.z.abs() < 1e-9
  expect outline(:smooth).all(corner => (pose.lower + pose.offset(corner)).z > -1e-9)
}

test "the rim doesn't slip where it touches" {
  camera = each(Camera.fitting(900, 434), Camera.fitting(368, 552))
  var coin = coin_after(each(10, 2000), each(Throw.roll, Throw.drop), each(Turn.all))
  before = Pose(coin, camera)
  spoke = before.contact - before.lower
  touching = point(spoke.dot(before.right), spoke.dot(before.foot)) / (22 * 22)
  coin.tick()
  after = Pose(coin, camera)
  slip = (after.lower + after.offset(touching) - before.contact).length()
  expect slip < 0.02 * (after.contact - before.contact).length()
}

test "a coin that leans toward the eye shows its underside, and its top once it's flat" {
  (top, under) = each((Face.heads, Face.tails), (Face.tails, Face.heads))

  // Each heading is toward the viewer's right, so a clockwise curve comes toward them.
  (camera, heading) = each((Camera.fitting(900, 434), 0.0), (Camera.fitting(368, 552), -pi / 2.0))
  (turn, seen) = each((Turn.clockwise, under), (Turn.counterclockwise, top))
  flick = Flick { kind: :moon, place: point(0, 0), throw: :roll, strength: 0, heading, turn, top }
  var coin = Coin(0, flick)
  expect Pose(coin, camera).face_seen(top, camera) == seen
  coin.slap()
  expect Pose(coin, camera).face_seen(top, camera) == top
}
