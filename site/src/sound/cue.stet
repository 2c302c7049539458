// What the synthesizer is told about the counter, once for each frame.
import ../rules/coin { Coin }
import ../rules/counter { Cause, Event }
import ../rules/currency { Kind }
import ../rules/motion { Bearing }
import ../rules/surface { Surface, half_length }

// `pan` runs from -1 at the wooden end of the counter to 1 at the stone end.
pub data Source { id: Int, kind: Kind, surface: Surface, pan: F64 }

// `whirl` is negative if the contact point goes counterclockwise. `age` and `swung_at` are the
// coin's own.
pub data Whir {
  source: Source,
  age: Int,
  swung_at: Int,
  contact: Bearing,
  whirl: Int,
  rim_rate: F64,
  tilt: F64,
}

pub data Strike { source: Source, cause: Cause }

// `pace` is how fast time is passing on the counter, where 1 is usual.
pub data Cue { whirs: List<Whir> = [], strikes: List<Strike> = [], pace: F64 = 1.0 }

pub fn Cue.new(coins: [Coin], events: [Event], pace: F64) -> Cue {
  // Each moving coin has one whir, and a flat coin has none. A whir is at its coin's contact point,
  // and goes round at that point's rate.
  spec moving = coins.filter(coin => coin.motion.tilt > 0)
  claim result.whirs.size == moving.size
  claim every i, coin in moving {
    whir = result.whirs[i]
    whir.source.id == coin.id
      and whir.source.kind == coin.kind
      and whir.source.surface == coin.surface()
      and whir.age == coin.age
      and whir.swung_at == coin.swung_at
      and whir.contact == coin.motion.contact
      and whir.whirl == coin.motion.turn.sign * coin.motion.whirl
  }

  // Each event is struck once, on its own coin.
  claim result.strikes.size == events.size
  claim every i, event in events {
    strike = result.strikes[i]
    identical(strike.cause, event.cause)
      and strike.source.id == event.coin.id
      and strike.source.kind == event.coin.kind
  }

  claim identical(result.pace, pace)

  whirs = coins.filter(coin => coin.is_moving()).map(whir_of)
  strikes = events.map(event => Strike { source: source_of(event.coin), cause: event.cause })
  Cue { whirs, strikes, pace }
}

fn whir_of(coin: Coin) -> Whir {
  Whir {
    source: source_of(coin),
    age: coin.age,
    swung_at: coin.swung_at,
    contact: coin.motion.contact,
    whirl: coin.motion.turn.sign * coin.motion.whirl,
    rim_rate: coin.rim_rate(),
    tilt: coin.tilt(),
  }
}

fn source_of(coin: Coin) -> Source {
  Source { id: coin.id, kind: coin.kind, surface: coin.surface(), pan: coin.place.x / half_length }
}
