// What coins leave behind for a moment: the curve of a roll, and a ripple that names the face.
import browser
import vectors { vec3 }
import ../rules/coin { Coin }
import ../rules/counter { Event }
import ../rules/plane { Point, radians, toward }
import ./camera { Camera }
import ./countertop { at_height }
import ./pen { Pen, briefly, chalk, start_circle, write }
import ./scene { spark }

// In milliseconds.
const lifetime = 1800.0

// In millimeters. This keeps a track from having more pieces in slow motion.
const shortest_piece = 2.5

data Piece { id: Int, from: Point, to: Point, born: F64 }
data Ripple { id: Int, born: F64 }

pub type Marks { now: F64 = 0.0, pieces: List<Piece> = [], ripples: List<Ripple> = [] }

pub fn Marks.new() -> Marks { Marks {} }

pub fn Marks.update(edit self, now: F64, coins: [Coin], events: [Event]) {
  @now = now
  @pieces.retain(piece => now < piece.born + lifetime)
  @ripples.retain(ripple => now < ripple.born + lifetime)
  for coin in coins {
    if coin.state() == :rolling { @extend_track(coin) }
  }

  for event in events {
    if event.is_ending() { @ripples.push(Ripple { id: event.coin.id, born: now }) }
  }
}

fn Marks.extend_track(edit self, coin: Coin) {
  to = coin.place + toward(radians(coin.motion.contact)) * (coin.radius() * coin.tilt().cos())
  last = @pieces.last_where(piece => piece.id == coin.id)?.to
  if last is some(from) and (to - from).length() < shortest_piece { return }
  @pieces.push(Piece { id: coin.id, from: last else to, to, born: @now })
}

pub fn Marks.draw_tracks(self, pen: Pen, camera: Camera) {
  at_height(pen, camera, 0.0, () => {
    pen.stroke_style = spark.css()
    pen.line_width = 0.7
    for piece in @pieces {
      pen.global_alpha = 0.7 * (1.0 - (@now - piece.born) / lifetime)
      pen.begin_path()
      pen.move_to(piece.from.x, piece.from.y)
      pen.line_to(piece.to.x, piece.to.y)
      pen.stroke()
    }
  })
}

pub fn Marks.draw_ripples(self, pen: Pen, camera: Camera, coins: [Coin]) {
  for ripple in @ripples {
    coin = coins.first_where(each_coin => each_coin.id == ripple.id) else continue
    age = (@now - ripple.born) / lifetime
    at_height(pen, camera, 0.0, () => {
      pen.global_alpha = 0.7 * (1.0 - age).powi(6)
      pen.stroke_style = chalk
      pen.line_width = 0.8
      start_circle(pen, coin.place, coin.radius() + 3.0 + 20.0 * age.sqrt())
      pen.stroke()
    })

    briefly(pen, () => {
      pen.global_alpha = min(1.0, 3.0 * (1.0 - age))
      above = camera.spot(coin.place) - vec3(0.0, coin.radius() + 7.0, 0.0)
      write(pen, coin.top.name, camera.pixel(above))
    })
  }
}
