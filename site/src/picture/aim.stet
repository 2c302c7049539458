// Draws a coin that's being held, and what letting go of it would do.
import browser
import math { pi, tau }
import vectors { vec3 }
import ../rules/coin { Coin, Flick }
import ../rules/counter { Counter }
import ./camera { Camera }
import ./countertop { at_height }
import ./faces { Faces }
import ./pen { Pen, chalk, start_circle, write }
import ./solid

const path_dots = 26
const ticks_between_dots = 35

pub fn draw(pen: Pen, camera: Camera, flick: Flick, faces: Faces) {
  coin = Coin(0, flick)
  at_height(pen, camera, 0.0, () => {
    match flick.throw {
      :roll => draw_path(pen, flick)
      :spin => draw_gauge(pen, coin, F64(flick.strength) / 100.0, pi / 2.0 - camera.yaw)
      :drop => {}
    }
  })

  solid.draw_shadow(pen, camera, coin)
  solid.draw(pen, camera, coin, faces)
  if flick.throw != :drop {
    draw_caption(pen, camera, coin, "{flick.throw.name} {flick.strength}%")
  }
}

// The path comes from rehearsing the roll on an empty counter.
fn draw_path(pen: Pen, flick: Flick) {
  var rehearsal = Counter()
  _ = rehearsal.flick(flick)
  pen.fill_style = chalk
  for dot in 0..path_dots {
    rehearsal.advance(ticks_between_dots)
    pen.global_alpha = 1.0 - F64(dot) / F64(path_dots)
    start_circle(pen, rehearsal.coins[0].place, 1.3)
    pen.fill()
  }
}

fn draw_gauge(pen: Pen, coin: Coin, wound: F64, start: F64) {
  pen.stroke_style = chalk
  pen.line_width = 2
  pen.line_cap = :round
  for (share, opacity) in [(1.0, 0.2), (wound, 1.0)] {
    pen.global_alpha = opacity
    pen.begin_path()
    pen.arc(coin.place.x, coin.place.y, coin.radius() + 6.0, start, start + tau * share)
    pen.stroke()
  }
}

// The caption goes above the coin, where a finger doesn't hide it.
fn draw_caption(pen: Pen, camera: Camera, coin: Coin, caption: Str) {
  above = camera.pixel(camera.spot(coin.place) + vec3(0.0, 0.0, 2.7 * coin.radius() + 3.0))
  write(pen, caption, above)
}
