// Finds room on the counter for a coin that a button or a key throws.
import ./coin { Coin }
import ./plane { Point, point }
import ./surface { Surface }

// Any coin can be put down this many millimeters from the nearest rim.
const ample_room = 28.0

// The middle of the slab if that's clear, and otherwise the place on it with the most room.
pub fn free_place(coins: [Coin], slab: Surface) -> Point {
  var best = slab.center()
  for (x, y) in [(-25, 52), (25, -52), (25, 52), (-25, -52), (-25, 0), (25, 0)] {
    place = slab.center() + point(F64(x), F64(y))
    if room_at(coins, place) > room_at(coins, best) { best = place }
  }

  best
}

fn room_at(coins: [Coin], place: Point) -> F64 {
  var room = ample_room
  for coin in coins {
    room = min(room, (coin.place - place).length() - coin.radius())
  }

  room
}
