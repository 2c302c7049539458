// Where a coin's parts are in space. Everything that's drawn of a coin comes from its pose.
import math { pi }
import vectors { Vec3, vec3 }
import ../rules/coin { Coin }
import ../rules/currency { Face }
import ../rules/plane { Point, point, radians, toward }
import ./camera { Camera, Spot }

const up: Spot = vec3(0.0, 0.0, 1.0)

pub data Pose {
  // The centers of the two faces.
  lower: Spot,
  upper: Spot,
  // The unit vector that points out of the upper face.
  normal: Spot,
  // From a face's center to the right of its picture, and to the foot.
  right: Spot,
  foot: Spot,
  contact: Spot,
}

// With a `lag`, it's the pose from when the contact point was that many radians further back.
pub fn Pose.new(coin: Coin, camera: Camera, lag: F64 = 0.0) -> Pose {
  (radius, tilt, sign) = (coin.radius(), coin.tilt(), F64(coin.motion.turn.sign))
  bearing = toward(radians(coin.motion.contact) + camera.yaw - sign * lag)
  (outward, sideways) = (Vec3.of(bearing, 0.0), Vec3.of(bearing.perpendicular(), 0.0))
  downhill = outward * tilt.cos() - up * tilt.sin()
  normal = outward * tilt.sin() + up * tilt.cos()
  lower = camera.spot(coin.place) + up * (radius * tilt.sin())
  rolled = toward(sign * (coin.rolled - lag * tilt.cos())) * radius
  Pose {
    lower,
    upper: lower + normal * coin.kind.design.thickness(),
    normal,
    right: downhill * rolled.x - sideways * rolled.y,
    foot: downhill * rolled.y + sideways * rolled.x,
    contact: lower + downhill * radius,
  }
}

// The face that the camera sees, of a coin whose upper face is `top`.
pub fn Pose.face_seen(self, top: Face, camera: Camera) -> Face {
  if @normal.dot(camera.toward_eye()) >= 0.0 { top } else { top.other() }
}

// The coin that a finger lands on. Moving coins come first, since they're drawn over the flat ones.
pub fn coin_at(pixel: Point, coins: [Coin], camera: Camera) -> Coin? {
  touched = coins.filter(coin => reach_to(pixel, coin, camera) <= 100)
  touched.min_by(coin => (not coin.is_moving(), reach_to(pixel, coin, camera)))
}

// How far a pixel is from a coin's middle, as a percentage of the way to its outline. A moving coin
// is a blur, so all that it sweeps through counts, and that's rounder the steeper it stands.
fn reach_to(pixel: Point, coin: Coin, camera: Camera) -> Int {
  pose = Pose(coin, camera)
  offset = (pixel - camera.pixel(pose.lower.mix(pose.upper, 0.5))) / camera.scale
  roundness = min(camera.elevation + coin.tilt(), pi / 2.0).sin()
  outline = point(1.0, roundness) * (coin.radius() + coin.kind.design.thickness() / 2.0)
  (100.0 * (offset / outline).length()).to_int_clamped()
}
