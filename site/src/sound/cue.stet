// What the synthesizer is told about the counter, once for each frame.
import ../rules/coin { Coin }
import ../rules/counter { Cause, Event }
import ../rules/currency { Kind }
import ../rules/motion { Bearing, full_lap }
import ../rules/plane { radians, toward }
import ../rules/surface { Surface, half_length }

// `pan` is how far to the viewer's right the coin is, where 1 is half the counter's length.
pub data Source { id: Int, kind: Kind, surface: Surface, pan: F64 }

// `contact` is as it's seen, with the counter turned by `yaw`. `whirl` is negative if the contact
// point goes counterclockwise. `age` and `swung_at` are the coin's own.
pub data Whir {
  source: Source,
  age: Int,
  swung_at: Int,
  yaw: Bearing,
  contact: Bearing,
  whirl: Int,
  rim_rate: F64,
  tilt: F64,
}

// A single sound, such as a flick, a knock or a slap.
pub data Blow { source: Source, cause: Cause }

// Only the coins in `ids` are to be heard, so an empty cue asks for silence. `pace` is how fast
// time is passing on the counter, where 1 is usual.
pub data Cue {
  ids: List<Int> = [],
  whirs: List<Whir> = [],
  blows: List<Blow> = [],
  pace: F64 = 1.0,
}

// `yaw` is how far the counter is turned on the screen.
pub fn Cue.new(coins: [Coin], events: [Event], pace: F64, yaw: Bearing) -> Cue {
  // Each moving coin has one whir, and a flat coin has none. A whir is where its coin's contact
  // point is seen, and goes round at that point's rate.
  spec moving = coins.filter(coin => coin.motion.tilt > 0)
  claim result.whirs.size == moving.size
  claim every i, coin in moving {
    whir = result.whirs[i]
    whir.source.id == coin.id
      and whir.source.kind == coin.kind
      and whir.source.surface == coin.surface()
      and whir.age == coin.age
      and whir.swung_at == coin.swung_at
      and whir.yaw == yaw
      and whir.contact == (coin.motion.contact + yaw) % full_lap
      and whir.whirl == coin.motion.turn.sign * coin.motion.whirl
  }

  // Each event makes one blow, on its own coin and slab.
  claim result.blows.size == events.size
  claim every i, event in events {
    blow = result.blows[i]
    identical(blow.cause, event.cause)
      and blow.source.id == event.coin.id
      and blow.source.kind == event.coin.kind
      and blow.source.surface == event.coin.surface()
  }

  claim result.ids == coins.map(coin => coin.id)
  claim identical(result.pace, pace)

  whirs = coins.filter(coin => coin.is_moving()).map(coin => whir_of(coin, yaw))
  blows = events.map(event => Blow { source: source_of(event.coin, yaw), cause: event.cause })
  Cue { ids: coins.map(coin => coin.id), whirs, blows, pace }
}

fn whir_of(coin: Coin, yaw: Bearing) -> Whir {
  Whir {
    source: source_of(coin, yaw),
    age: coin.age,
    swung_at: coin.swung_at,
    yaw,
    contact: (coin.motion.contact + yaw) % full_lap,
    whirl: coin.motion.turn.sign * coin.motion.whirl,
    rim_rate: coin.rim_rate(),
    tilt: coin.tilt(),
  }
}

fn source_of(coin: Coin, yaw: Bearing) -> Source {
  pan = coin.place.rotate(toward(radians(yaw))).x / half_length
  Source { id: coin.id, kind: coin.kind, surface: coin.surface(), pan }
}
