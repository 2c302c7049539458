// What the counter reports to the sound and the ledger, and how its claims speak of that.
part of counter

// An impact holds its speed, in millimeters a second.
pub type Cause = flicked | hit_rail(F64) | hit_coin(F64) | came_to_rest | slapped

// Something that happened, and the coin as it was just afterward.
pub data Event { cause: Cause, coin: Coin }

pub fn Event.is_ending(self) -> Bool { @cause is :came_to_rest | :slapped }

spec fn endings(events: [Event], id: Int) -> Int {
  events.count(event => event.cause is :came_to_rest | :slapped and event.coin.id == id)
}

// Whether each coin that has stopped has exactly one new ending, and there are no others. A flat
// coin never moves again, so no coin ends twice.
spec fn has_one_ending_each(before: Counter, after: Counter) -> Bool {
  after.coins.size == before.coins.size
    and every i, coin in before.coins {
      has_stopped = coin.motion.tilt > 0 and after.coins[i].motion.tilt == 0
      endings(after.events, coin.id) == endings(before.events, coin.id) + Int(has_stopped)
    }
    and every id: Int {
      if before.coins.all(coin => coin.id != id) {
        endings(after.events, id) == endings(before.events, id)
      }
    }
}

// Whether the earlier events are kept, and each new ending has this cause and its coin's own kind,
// face and time.
spec fn has_true_endings(before: Counter, after: Counter, cause: Cause) -> Bool {
  keeps_events(before, after) and every at in before.events.size..after.events.size {
    Event { cause: reported, coin: ended } = after.events[at]
    if reported is :came_to_rest | :slapped {
      reported == cause and every coin in after.coins {
        if coin.id == ended.id {
          coin.motion.tilt == 0
            and (ended.kind, ended.top, ended.age) == (coin.kind, coin.top, coin.age)
        }
      }
    }
  }
}

spec fn keeps_events(before: Counter, after: Counter) -> Bool {
  after.events.size >= before.events.size
    and identical(after.events[..before.events.size], before.events)
}
