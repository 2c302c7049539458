// All the coins that are out of the tray, and the time that passes for them.
import ./coin { Coin, Flick, knock_together }
import ./laws {
  are_in_no_earlier_state, are_same_coins, gain_speed_only_from_rollers, have_fallen,
  have_stopped_in_time, have_whirled, keep_laws_of_motion,
}
import ./motion { greatest_fall, last_stretch, least_fall }
import ./plane { point }
import ./surface { within_rails }

part collisions, events

pub const capacity = 12

// A rolling or spinning coin that's left alone is still moving after this many milliseconds.
pub const shortest_fall_time = 260

pub type Counter { pub readonly coins: List<Coin>, next_id: Int, events: List<Event> }
  claim @coins.size <= capacity
  // No two coins share an id, so a slap or a whir belongs to just one.
  claim every later, coin in @coins {
    coin.id < @next_id and every earlier in 0..later { @coins[earlier].id < coin.id }
  }
  // Nor does a coin get the id of one that has gone.
  claim every method { @next_id >= old @next_id }

pub fn Counter.new() -> Counter { Counter { coins: [], next_id: 0, events: [] } }

pub fn Counter.find(self, id: Int) -> Coin? { @coins.first_where(coin => coin.id == id) }

pub fn Counter.is_still(self) -> Bool { @coins.all(coin => not coin.is_moving()) }

// The id of the most recently flicked coin that's still moving. Each flick gets a higher id.
pub fn Counter.newest_moving(self) -> Int? {
  claim (result is none) == every coin in @coins { coin.motion.tilt == 0 }
  claim if result is some(id) {
    @coins.any(coin => coin.id == id and coin.motion.tilt > 0)
      and every coin in @coins { coin.id <= id or coin.motion.tilt == 0 }
  }

  @coins.last_where(coin => coin.is_moving())?.id
}

// Returns what has happened since it was last called.
pub fn Counter.take_events(edit self) -> List<Event> {
  claim identical(result, old @events) and @events.is_empty()
  claim identical(@coins, old @coins)

  replace(edit @events, [])
}

// Returns the new coin's id. On a full counter the oldest flat coin goes back to the tray to make
// room, and if they're all moving, the flick is refused.
pub fn Counter.flick(edit self, flick: Flick) -> Int? {
  claim (result is none)
    == (old @coins.size == capacity and every coin in old @coins { coin.is_moving() })
  claim every coin in old @coins {
    if coin.is_moving() {
      any kept in @coins { identical(kept, coin) }
    }
  }

  claim if result is none { identical(self, old self) }

  // The new coin is the last on the counter, just as it was flicked, and its id hasn't been used.
  claim if result is some(id) {
    id == old @next_id
      and identical(@coins.last(), some(Coin(id, flick)))
      and identical(@events, old @events + [Event { cause: :flicked, coin: Coin(id, flick) }])
  }

  // While there's room, every other coin stays as it is. Otherwise just the oldest flat one goes.
  claim if old @coins.size < capacity { identical(@coins[..@coins.size - 1], old @coins) }
  claim if old @coins.size == capacity
      and old @coins.find_where(coin => coin.motion.tilt == 0) is some(oldest) {
    identical(@coins[..@coins.size - 1], (old @coins)[..oldest] + (old @coins)[oldest + 1..])
  }

  if @coins.size == capacity {
    _ = @coins.remove(try @coins.find_where(coin => not coin.is_moving()))
  }

  id = @next_id
  coin = Coin(id, flick)
  @events.push(Event { cause: :flicked, coin })
  @coins.push(coin)
  @next_id += 1
  id
}

pub fn Counter.slap(edit self, id: Int) {
  claim @coins.size == old @coins.size
  claim every i, coin in old @coins {
    if coin.id == id { @coins[i].showing() == coin.top } else { identical(@coins[i], coin) }
  }

  // It's still the same coin, in the same place, and its time stops there.
  claim every i, coin in old @coins {
    now = @coins[i]
    (now.id, now.kind, now.age) == (coin.id, coin.kind, coin.age)
      and identical(now.place, coin.place)
  }

  claim has_one_ending_each(old self, self)
  claim has_true_endings(old self, self, :slapped)

  for edit coin in @coins {
    if coin.id == id and coin.is_moving() {
      coin.slap()
      @events.push(Event { cause: :slapped, coin })
    }
  }
}

pub fn Counter.pick_up(edit self, id: Int) {
  // That coin goes, and the others stay as they are. It makes no sound and no entry in the ledger.
  claim identical(@coins, old @coins.filter(coin => coin.id != id))
  claim @find(id) is none
  claim identical(@events, old @events)

  @coins.retain(coin => coin.id != id)
}

pub fn Counter.advance(edit self, ticks: Size) {
  claim terminates
  claim never panics
  claim are_same_coins(old @coins, @coins)
  claim have_fallen(old @coins, @coins, ticks * least_fall)
  claim are_in_no_earlier_state(old @coins, @coins)
  claim gain_speed_only_from_rollers(old @coins, @coins)
  claim have_whirled(old @coins, @coins, ticks)
  claim have_stopped_in_time(old @coins, @coins, ticks)

  // No knock sends a rolling or spinning coin straight to flat.
  claim every i, coin in old @coins {
    if coin.state() is :rolling | :spinning and ticks <= shortest_fall_time {
      @coins[i].is_moving()
    }
  }

  // However they collide, coins that are left alone for a minute all lie showing one face.
  claim if ticks >= 60_000 {
    every i, coin in old @coins { @coins[i].showing() == coin.top }
  }

  claim has_one_ending_each(old self, self)
  claim has_true_endings(old self, self, :came_to_rest)

  for done in 0..ticks {
    invariant keep_laws_of_motion(old @coins, @coins, done * least_fall)
    invariant every i, coin in old @coins {
      last_stretch(@coins[i].motion) >= last_stretch(coin.motion) - done * greatest_fall
    }

    invariant have_whirled(old @coins, @coins, done)
    invariant have_stopped_in_time(old @coins, @coins, done)
    invariant has_one_ending_each(old self, self)
    invariant has_true_endings(old self, self, :came_to_rest)

    // The two steps spare the prover a long search.
    @move_coins()
    prove has_one_ending_each(old self, self)
    @collide_coins()
    prove has_one_ending_each(old self, self)
    @keep_within_rails()
  }
}

fn Counter.move_coins(edit self) {
  claim keep_laws_of_motion(old @coins, @coins, least_fall)
  claim have_whirled(old @coins, @coins, 1)
  claim every i, coin in old @coins {
    last_stretch(@coins[i].motion) >= last_stretch(coin.motion) - greatest_fall
  }

  claim every i, coin in old @coins { @coins[i].age == coin.age + Int(coin.is_moving()) }
  claim has_one_ending_each(old self, self)
  claim has_true_endings(old self, self, :came_to_rest)

  for edit coin in @coins {
    if not coin.is_moving() { continue }
    coin.tick()
    if not coin.is_moving() { @events.push(Event { cause: :came_to_rest, coin }) }
  }
}
