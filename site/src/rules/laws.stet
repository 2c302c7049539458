// What the counter's claims say of its coins as time passes. Each compares the coins before with
// the coins after, and none is ever run.
import ./coin { Coin, has_whirled }

// Whether these are the same coins, the same way up.
pub spec fn are_same_coins(before: [Coin], after: [Coin]) -> Bool {
  after.size == before.size and every i, coin in before {
    after[i].id == coin.id and after[i].kind == coin.kind and after[i].top == coin.top
  }
}

// Whether each coin is either flat or has lost at least `fall` of its tilt.
pub spec fn have_fallen(before: [Coin], after: [Coin], fall: Int) -> Bool {
  after.size == before.size
    and every i, coin in before { after[i].motion.tilt <= max(0, coin.motion.tilt - fall) }
}

// Whether no coin has gone back to an earlier state, so that a flat one is still flat.
pub spec fn are_in_no_earlier_state(before: [Coin], after: [Coin]) -> Bool {
  after.size == before.size
    and every i, coin in before { Int(after[i].state()) >= Int(coin.state()) }
}

// Whether each coin that's faster isn't rolling, and has at most half of the speed of one that was.
pub spec fn gain_speed_only_from_rollers(before: [Coin], after: [Coin]) -> Bool {
  after.size == before.size and every i, coin in before {
    if after[i].motion.speed > coin.motion.speed {
      after[i].state() != :rolling and any roller in before {
        roller.state() == :rolling and 2 * after[i].motion.speed <= roller.motion.speed
      }
    }
  }
}

// Each step of a millisecond keeps all four of the laws above.
pub spec fn keep_laws_of_motion(before: [Coin], after: [Coin], fall: Int) -> Bool {
  are_same_coins(before, after)
    and have_fallen(before, after, fall)
    and are_in_no_earlier_state(before, after)
    and gain_speed_only_from_rollers(before, after)
}

// Whether each coin that's flat has been timed only while it moved.
pub spec fn have_stopped_in_time(before: [Coin], after: [Coin], ticks: Int) -> Bool {
  after.size == before.size and every i, coin in before {
    if coin.motion.tilt == 0 {
      after[i].age == coin.age
    } else if after[i].motion.tilt == 0 {
      coin.age < after[i].age <= coin.age + ticks
    }
  }
}

// Whether each coin that's still moving has had all of this time, with its contact point going
// round at its whirl, and faster for every millisecond that it has been settling.
pub spec fn have_whirled(before: [Coin], after: [Coin], ticks: Int) -> Bool {
  after.size == before.size and every i in 0..before.size {
    has_whirled(before[i], after[i])
      and if after[i].is_moving() {
        after[i].age == before[i].age + ticks
          and if before[i].state() == :settling {
            after[i].motion.whirl >= before[i].motion.whirl + ticks
          }
      }
  }
}
