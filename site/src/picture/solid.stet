// Draws a coin as a solid thing, with its shadow and its reflection.
import browser
import math { tau }
import vectors { vec3 }
import ../rules/coin { Coin }
import ../rules/currency { Design }
import ../rules/plane { point }
import ../rules/surface { Surface }
import ./camera { Camera, Spot }
import ./dies { luster }
import ./faces { Faces }
import ./outline { bumps, outline }
import ./pen { Pen, add_polygon, briefly, gradient_between }
import ./pose { Pose }

// The lamp is high up, a little behind the counter and to the left.
const toward_lamp: Spot = vec3(-0.36, -0.2, 0.91)

table polish(surface: Surface) -> F64 {
  :wood  => 0.07
  :glass => 0.3
  :stone => 0.14
}

// Lets `draw_face` work on a face whose radius is 1. Given an offset from the face's center, `cast`
// says where that falls.
fn on_face(pen: Pen, camera: Camera, pose: Pose, cast: fn(Spot) -> Spot, draw_face: fn()) {
  center = camera.pixel(cast(vec3(0.0, 0.0, 0.0)))
  (right, foot) = (camera.pixel(cast(pose.right)) - center, camera.pixel(cast(pose.foot)) - center)
  briefly(pen, () => {
    pen.transform(right.x, right.y, foot.x, foot.y, center.x, center.y)
    draw_face()
  })
}

fn fill_silhouette(pen: Pen, camera: Camera, design: Design, pose: Pose, cast: fn(Spot) -> Spot) {
  pen.begin_path()
  on_face(pen, camera, pose, cast, () => {
    pen.arc(0, 0, design.hole(), 0, tau)
    if design.edge is :faceted | :scalloped {
      add_polygon(pen, outline(design.edge))
    } else {
      pen.move_to(1, 0)
      pen.arc(0, 0, 1, 0, tau)
    }
  })

  pen.fill(:evenodd)
}

pub fn draw_shadow(pen: Pen, camera: Camera, coin: Coin) {
  pose = Pose(coin, camera)
  pen.fill_style = "rgb(0 0 0 / 0.15)"

  // Nested shadows soften the edge at far less cost than a blur.
  for (depth, spread) in [(0.0, 0.97), (1.0, 1.0), (0.5, 1.07)] {
    fill_silhouette(pen, camera, coin.kind.design, pose, offset => {
      spot = pose.lower.mix(pose.upper, depth) + offset * spread
      spot - toward_lamp * (spot.z / toward_lamp.z)
    })
  }
}

// The whole reflection, as bright as this slab would make it.
pub fn draw_reflection(pen: Pen, camera: Camera, coin: Coin, surface: Surface) {
  pose = Pose(coin, camera)
  from = camera.pixel(pose.contact)
  fading = pen.create_radial_gradient(
    from.x,
    from.y,
    0,
    from.x,
    from.y,
    2.4 * coin.radius() * camera.scale,
  )
  color = luster(coin.kind.design.metal).body
  fading.add_color_stop(0, color.css(polish(surface)))
  fading.add_color_stop(1, color.css(0.0))
  pen.fill_style = fading
  fill_silhouette(
    pen,
    camera,
    coin.kind.design,
    pose,
    offset => (pose.upper + offset) * vec3(1.0, 1.0, -1.0),
  )
}

// Faint copies of the coin, where it was over the last `sweep` radians of its contact point.
pub fn draw_blur(pen: Pen, camera: Camera, coin: Coin, sweep: F64) {
  pen.fill_style = luster(coin.kind.design.metal).body.css(0.13)
  for share in [0.25, 0.5, 0.75, 1.0] {
    pose = Pose(coin, camera, lag: sweep * share)
    fill_silhouette(pen, camera, coin.kind.design, pose, offset => pose.upper + offset)
  }
}

pub fn draw(pen: Pen, camera: Camera, coin: Coin, faces: Faces) {
  pose = Pose(coin, camera)
  face = pose.face_seen(coin.top, camera)
  sees_top = face == coin.top
  near = if sees_top { pose.upper } else { pose.lower }
  draw_edge(pen, camera, coin.kind.design, pose)
  on_face(
    pen,
    camera,
    pose,
    offset => near + offset,
    () => {
      // The underside's picture is flipped, so that its lettering reads the right way round.
      if not sees_top { pen.scale(-1, 1) }
      pen.image_smoothing_quality = :medium
      pen.draw_image(faces.picture(coin.kind, face), -1, -1, 2, 2)
    },
  )

  pen.fill_style = sheen(pen, camera, coin, near, if sees_top { pose.normal } else { -pose.normal })
  fill_silhouette(pen, camera, coin.kind.design, pose, offset => near + offset)
}

fn draw_edge(pen: Pen, camera: Camera, design: Design, pose: Pose) {
  center = camera.pixel(pose.lower)
  (right, foot) = (camera.shift(pose.right), camera.shift(pose.foot))
  across = camera.pixel(pose.upper) - center
  rim = outline(design.edge).map(corner => center + right * corner.x + foot * corner.y)
  pen.begin_path()
  for i, from in rim {
    to = rim[(i + 1) % rim.size]
    faces_viewer = (to - from).cross(across) > 0.0
    if faces_viewer { add_polygon(pen, [from, to, to + across, from + across]) }
  }

  (metal, reach) = (luster(design.metal), point(1.0, 0.5) * (F64(design.radius()) * camera.scale))
  glint = gradient_between(pen, center - reach, center + reach)
  for i, light in [0.2, 0.45, 0.85, 0.3, 0.12, 0.35] {
    glint.add_color_stop(F64(i) / 5.0, metal.lit(light).css())
  }

  pen.fill_style = glint
  pen.fill()

  // There's a groove for each bump. The face will cover those on the far side.
  pen.begin_path()
  for bump in bumps(design.edge) {
    from = center + right * bump.x + foot * bump.y
    pen.move_to(from.x, from.y)
    pen.line_to(from.x + across.x, from.y + across.y)
  }

  pen.line_width = 0.45 * camera.scale
  pen.stroke_style = metal.shade.css(0.6)
  pen.stroke()
}

// A band of lamplight lies across the face, and slides a long way for the slightest tilt. That's
// what makes the last shiver visible.
fn sheen(pen: Pen, camera: Camera, coin: Coin, center: Spot, facing: Spot) -> CanvasGradient {
  reach = point(1.0, 0.8) * (coin.radius() * camera.scale)
  middle = camera.pixel(center) + reach * (0.7 * (9.0 * (facing.x + facing.y)).tanh() - 0.15)
  metal = luster(coin.kind.design.metal)
  light = facing.dot(toward_lamp).clamp(0.0, 1.0)
  band = gradient_between(pen, middle - reach, middle + reach)
  for stop in [0.0, 1.0] {
    band.add_color_stop(stop, metal.shade.css(0.42 - 0.2 * light))
  }

  for stop in [0.3, 0.7] { band.add_color_stop(stop, metal.body.css(0.0)) }
  band.add_color_stop(0.5, metal.gleam.css(0.2 + 0.25 * light))
  band
}
