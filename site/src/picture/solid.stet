// Draws a coin as a solid thing, with its shadow and its reflection.
import browser
import vectors { vec3 }
import ../rules/coin { Coin }
import ../rules/currency { Kind }
import ../rules/plane { point }
import ../rules/surface { Surface }
import ./camera { Camera, Spot }
import ./dies { luster }
import ./mint { Faces }
import ./outline { corner_count, outline }
import ./pen { Pen, add_polygon, briefly, fill_polygon }
import ./pose { Pose }

// The lamp is high up, a little behind the counter and to the left.
const toward_lamp: Spot = vec3(-0.36, -0.2, 0.91)

// An edge mirrors the room behind the viewer, which is brightest in this direction.
const toward_window: Spot = vec3(-0.55, 0.65, 0.52)

table polish(surface: Surface) -> F64 {
  :wood  => 0.07
  :glass => 0.3
  :stone => 0.14
}

// Starts a path round a face, and round its hole. `cast` says where each point of it falls.
fn start_face(pen: Pen, camera: Camera, kind: Kind, pose: Pose, cast: fn(Spot) -> Spot) {
  pen.begin_path()
  for share in [1.0, kind.hole] {
    if share == 0.0 { continue }
    add_polygon(pen, outline(kind.edge).map(at => camera.pixel(cast(pose.offset(at * share)))))
  }
}

pub fn draw_shadow(pen: Pen, camera: Camera, coin: Coin) {
  pose = Pose(coin, camera)
  pen.fill_style = "rgb(0 0 0 / 0.15)"

  // Nested shadows soften the edge at far less cost than a blur.
  for spread in [0.95, 1.0, 1.05] {
    start_face(pen, camera, coin.kind, pose, offset => {
      spot = pose.upper + offset * spread
      spot - toward_lamp * (spot.z / toward_lamp.z)
    })

    pen.fill(:evenodd)
  }
}

pub fn draw_reflection(pen: Pen, camera: Camera, coin: Coin) {
  pose = Pose(coin, camera)
  from = camera.pixel(pose.contact)
  fading = pen.create_radial_gradient(
    from.x,
    from.y,
    0,
    from.x,
    from.y,
    2.4 * coin.radius() * camera.scale,
  )
  color = luster(coin.kind.metal).body
  fading.add_color_stop(0, color.css(polish(coin.surface())))
  fading.add_color_stop(1, color.css(0.0))
  pen.fill_style = fading
  start_face(pen, camera, coin.kind, pose, offset => (pose.upper + offset) * vec3(1.0, 1.0, -1.0))
  pen.fill(:evenodd)
}

// Faint copies of the coin, where it was over the last `sweep` radians of its contact point.
pub fn draw_blur(pen: Pen, camera: Camera, coin: Coin, sweep: F64) {
  pen.fill_style = luster(coin.kind.metal).body.css(0.13)
  for share in [0.25, 0.5, 0.75, 1.0] {
    pose = Pose(coin, camera, lag: sweep * share)
    start_face(pen, camera, coin.kind, pose, offset => pose.upper + offset)
    pen.fill(:evenodd)
  }
}

pub fn draw(pen: Pen, camera: Camera, coin: Coin, faces: Faces) {
  pose = Pose(coin, camera)
  sees_top = pose.normal.dot(camera.toward_eye()) >= 0.0
  (near, face) = if sees_top { (pose.upper, coin.top) } else { (pose.lower, coin.top.other()) }
  draw_edge(pen, camera, coin.kind, pose)

  // The underside's picture is flipped, so that its lettering reads the right way round.
  right = camera.shift(if sees_top { pose.right } else { -pose.right })
  (center, foot) = (camera.pixel(near), camera.shift(pose.foot))
  briefly(pen, () => {
    pen.transform(right.x, right.y, foot.x, foot.y, center.x, center.y)
    pen.image_smoothing_quality = :medium
    pen.draw_image(faces.picture(coin.kind, face), -1, -1, 2, 2)
  })

  pen.fill_style = sheen(pen, camera, coin, near, if sees_top { pose.normal } else { -pose.normal })
  start_face(pen, camera, coin.kind, pose, offset => near + offset)
  pen.fill(:evenodd)
}

fn draw_edge(pen: Pen, camera: Camera, kind: Kind, pose: Pose) {
  (corners, metal, eye) = (outline(kind.edge), luster(kind.metal), camera.toward_eye())
  across = camera.shift(pose.upper - pose.lower)
  for i, corner in corners {
    side = corners[(i + 1) % corner_count] - corner
    facing = pose.offset(point(side.y, -side.x)).normalize_or_zero()
    if facing.dot(eye) <= 0.0 { continue }
    groove = if kind.edge is :reeded | :milled and i % 2 == 0 { 0.22 } else { 0.0 }
    pen.fill_style = metal.lit(0.3 + 0.5 * facing.dot(toward_window).powi(3) - groove).css()

    // Each strip runs on under the next, so that no crack shows between them.
    from = camera.pixel(pose.lower + pose.offset(corner))
    to = camera.pixel(pose.lower + pose.offset(corner + side * 1.3))
    fill_polygon(pen, [from, to, to + across, from + across])
  }
}

// A band of lamplight lies across the face, and slides a long way for the slightest tilt. That's
// what makes the last shiver visible.
fn sheen(pen: Pen, camera: Camera, coin: Coin, center: Spot, facing: Spot) -> CanvasGradient {
  reach = point(1.0, 0.8) * (coin.radius() * camera.scale)
  middle = camera.pixel(center) + reach * (0.7 * (9.0 * (facing.x + facing.y)).tanh() - 0.15)
  (from, to) = (middle - reach, middle + reach)
  metal = luster(coin.kind.metal)
  light = facing.dot(toward_lamp).clamp(0.0, 1.0)
  band = pen.create_linear_gradient(from.x, from.y, to.x, to.y)
  for stop in [0.0, 1.0] {
    band.add_color_stop(stop, metal.shade.css(0.42 - 0.2 * light))
  }

  for stop in [0.3, 0.7] { band.add_color_stop(stop, metal.body.css(0.0)) }
  band.add_color_stop(0.5, metal.gleam.css(0.2 + 0.25 * light))
  band
}
