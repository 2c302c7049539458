// Draws the coins, each with a spark at the point where it touches the counter.
import browser
import math { tau }
import ../rules/coin { Coin }
import ../rules/plane { radians }
import ../rules/surface { Surface }
import ./camera { Camera }
import ./countertop { at_height, within_slab }
import ./faces { Faces }
import ./pen { Pen, hex, start_circle }
import ./pose { Pose }
import ./solid

pub const spark = hex(0x6ff0ff)

// A picture shows this many seconds of the contact point's path, as a camera's shutter would.
const exposure = 1.0 / 30.0

// `pace` is how fast time is passing, where 1 is usual. `rail` is the height of the rail that's
// drawn in this view, which hides a strip of the slabs.
pub fn draw_coins(pen: Pen, camera: Camera, coins: [Coin], faces: Faces, pace: F64, rail: Int = 0) {
  for coin in coins { solid.draw_shadow(pen, camera, coin) }
  for surface in Surface.all {
    within_slab(pen, camera, surface, rail, () => {
      for coin in coins { solid.draw_reflection(pen, camera, coin, surface) }
    })
  }

  for coin in coins.sorted_by(
    coin => (coin.is_moving(), camera.spot(coin.place).y.to_int_clamped())
  ) {
    sweep = tau * coin.motion.laps_a_second() * pace * exposure
    if coin.is_moving() {
      solid.draw_blur(pen, camera, coin, sweep / 2.0)
      draw_tail(pen, camera, coin, sweep, 1.0)
    }

    solid.draw(pen, camera, coin, faces)

    // The spark and a hint of its tail show through the coin, so that they're never lost behind it.
    if coin.is_moving() {
      draw_tail(pen, camera, coin, sweep, 0.3)
      draw_spark(pen, camera, coin, sweep)
    }
  }
}

// The tail grows as the contact point speeds up, until it closes into a ring.
fn draw_tail(pen: Pen, camera: Camera, coin: Coin, sweep: F64, strength: F64) {
  arc = min(sweep, tau)
  at_height(pen, camera, 0.0, () => {
    pen.translate(coin.place.x, coin.place.y)
    pen.rotate(radians(coin.motion.contact))
    pen.scale(1, -coin.motion.turn.sign)
    fading = pen.create_conic_gradient(0, 0, 0)
    fading.add_color_stop(0, spark.css())
    fading.add_color_stop(arc / tau, spark.css(1.0 - arc / sweep))
    pen.stroke_style = fading
    pen.begin_path()
    pen.arc(0, 0, coin.radius() * coin.tilt().cos(), 0, arc)
    for (width, opacity) in [(7.0, 0.12), (4.5, 0.2), (2.0, 0.9)] {
      pen.line_width = width
      pen.global_alpha = opacity * strength
      pen.stroke()
    }
  })
}

// Past half a lap a frame, a dot would seem to go backward. So it fades, and leaves the ring.
fn draw_spark(pen: Pen, camera: Camera, coin: Coin, sweep: F64) {
  opacity = (3.0 - 2.5 * sweep / tau).clamp(0.0, 1.0)
  center = camera.pixel(Pose(coin, camera).contact)
  radius = 4.5 * camera.scale
  glow = pen.create_radial_gradient(center.x, center.y, 0, center.x, center.y, radius)
  glow.add_color_stop(0.12, hex(0xffffff).css(opacity))
  glow.add_color_stop(0.3, spark.css(0.7 * opacity))
  glow.add_color_stop(1, spark.css(0.0))
  pen.fill_style = glow
  start_circle(pen, center, radius)
  pen.fill()
}
