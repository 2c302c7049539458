// All the coins that are out of the tray, and what happens when they meet each other or a rail.
import ./coin { Coin, Flick, has_whirled, knock_together }
import ./motion { greatest_fall, last_stretch, least_fall }
import ./plane { Point, point }
import ./surface { Surface, within_rails }

pub const capacity = 12

// A rolling or spinning coin that's left alone is still moving after this many milliseconds.
pub const shortest_fall_time = 260

// Coins that overlap slide apart by at most this many millimeters a tick, so that none jumps.
const largest_shove = 0.4

// A graze at under this many millimeters a second makes no sound.
const softest_impact = 8.0

// Any coin can be put down this many millimeters from the nearest rim.
const ample_room = 28.0

// An impact holds its speed, in millimeters a second.
pub type Cause = flicked | hit_rail(F64) | hit_coin(F64) | came_to_rest | slapped

// Something that happened, and the coin as it was just afterward.
pub data Event { cause: Cause, coin: Coin }

pub fn Event.is_ending(self) -> Bool { @cause is :came_to_rest | :slapped }

pub type Counter { pub readonly coins: List<Coin>, next_id: Int, events: List<Event> }
  claim @coins.size <= capacity
  // No two coins share an id, so a slap or a whir belongs to just one.
  claim every later, coin in @coins {
    coin.id < @next_id and every earlier in 0..later { @coins[earlier].id < coin.id }
  }
  // Nor does a coin get the id of one that has gone.
  claim every method { @next_id >= old @next_id }

pub fn Counter.new() -> Counter { Counter { coins: [], next_id: 0, events: [] } }

pub fn Counter.find(self, id: Int) -> Coin? { @coins.first_where(coin => coin.id == id) }

pub fn Counter.is_still(self) -> Bool { @coins.all(coin => not coin.is_moving()) }

// The id of the most recently flicked coin that's still moving. Each flick gets a higher id.
pub fn Counter.newest_moving(self) -> Int? {
  claim (result is none) == every coin in @coins { coin.motion.tilt == 0 }
  claim if result is some(id) {
    @coins.any(coin => coin.id == id and coin.motion.tilt > 0)
      and every coin in @coins { coin.id <= id or coin.motion.tilt == 0 }
  }

  @coins.last_where(coin => coin.is_moving())?.id
}

// Returns what has happened since it was last called.
pub fn Counter.take_events(edit self) -> List<Event> {
  claim identical(result, old @events) and @events.is_empty()
  claim identical(@coins, old @coins)

  replace(edit @events, [])
}

spec fn endings(events: [Event], id: Int) -> Int {
  events.count(event => event.cause is :came_to_rest | :slapped and event.coin.id == id)
}

// Whether each coin that has stopped has exactly one new ending, and there are no others. A flat
// coin never moves again, so no coin ends twice.
spec fn has_one_ending_each(before: Counter, after: Counter) -> Bool {
  after.coins.size == before.coins.size
    and every i, coin in before.coins {
      has_stopped = coin.motion.tilt > 0 and after.coins[i].motion.tilt == 0
      endings(after.events, coin.id) == endings(before.events, coin.id) + Int(has_stopped)
    }
    and every id: Int {
      if before.coins.all(coin => coin.id != id) {
        endings(after.events, id) == endings(before.events, id)
      }
    }
}

// Whether the earlier events are kept, and each new ending has this cause and its coin's own kind,
// face and time.
spec fn has_true_endings(before: Counter, after: Counter, cause: Cause) -> Bool {
  keeps_events(before, after) and every at in before.events.size..after.events.size {
    Event { cause: reported, coin: ended } = after.events[at]
    if reported is :came_to_rest | :slapped {
      reported == cause and every coin in after.coins {
        if coin.id == ended.id {
          coin.motion.tilt == 0
            and (ended.kind, ended.top, ended.age) == (coin.kind, coin.top, coin.age)
        }
      }
    }
  }
}

spec fn keeps_events(before: Counter, after: Counter) -> Bool {
  after.events.size >= before.events.size
    and identical(after.events[..before.events.size], before.events)
}

// Returns the new coin's id. On a full counter the oldest flat coin goes back to the tray to make
// room, and if they're all moving, the flick is refused.
pub fn Counter.flick(edit self, flick: Flick) -> Int? {
  claim (result is none)
    == (old @coins.size == capacity and every coin in old @coins { coin.is_moving() })
  claim every coin in old @coins {
    if coin.is_moving() {
      any kept in @coins { identical(kept, coin) }
    }
  }

  claim if result is none { identical(self, old self) }

  // The new coin is the last on the counter, just as it was flicked, and its id hasn't been used.
  claim if result is some(id) {
    id == old @next_id
      and identical(@coins.last(), some(Coin(id, flick)))
      and identical(@events, old @events + [Event { cause: :flicked, coin: Coin(id, flick) }])
  }

  // While there's room, every other coin stays as it is. Otherwise just the oldest flat one goes.
  claim if old @coins.size < capacity { identical(@coins[..@coins.size - 1], old @coins) }
  claim if old @coins.size == capacity
      and old @coins.find_where(coin => coin.motion.tilt == 0) is some(oldest) {
    identical(@coins[..@coins.size - 1], (old @coins)[..oldest] + (old @coins)[oldest + 1..])
  }

  if @coins.size == capacity {
    _ = @coins.remove(try @coins.find_where(coin => not coin.is_moving()))
  }

  id = @next_id
  coin = Coin(id, flick)
  @events.push(Event { cause: :flicked, coin })
  @coins.push(coin)
  @next_id += 1
  id
}

pub fn Counter.slap(edit self, id: Int) {
  claim @coins.size == old @coins.size
  claim every i, coin in old @coins {
    if coin.id == id { @coins[i].showing() == coin.top } else { identical(@coins[i], coin) }
  }

  // It's still the same coin, in the same place, and its time stops there.
  claim every i, coin in old @coins {
    now = @coins[i]
    (now.id, now.kind, now.age) == (coin.id, coin.kind, coin.age)
      and identical(now.place, coin.place)
  }

  claim has_one_ending_each(old self, self)
  claim has_true_endings(old self, self, :slapped)

  for edit coin in @coins {
    if coin.id == id and coin.is_moving() {
      coin.slap()
      @events.push(Event { cause: :slapped, coin })
    }
  }
}

pub fn Counter.pick_up(edit self, id: Int) {
  // That coin goes, and the others stay as they are. It makes no sound and no entry in the ledger.
  claim identical(@coins, old @coins.filter(coin => coin.id != id))
  claim @find(id) is none
  claim identical(@events, old @events)

  @coins.retain(coin => coin.id != id)
}

// Whether these are the same coins, the same way up and in no earlier state, and each is either
// flat or has lost at least `fall` of its tilt. One that's faster isn't rolling, and has at most
// half of the speed of one that was.
spec fn have_fallen(before: [Coin], after: [Coin], fall: Int) -> Bool {
  after.size == before.size and every i in 0..before.size {
    after[i].id == before[i].id
      and after[i].kind == before[i].kind
      and after[i].top == before[i].top
      and Int(after[i].state()) >= Int(before[i].state())
      and after[i].motion.tilt <= max(0, before[i].motion.tilt - fall)
      and if after[i].motion.speed > before[i].motion.speed {
        after[i].state() != :rolling and any roller in before {
          roller.state() == :rolling and 2 * after[i].motion.speed <= roller.motion.speed
        }
      }
  }
}

// Whether each coin that's flat has been timed only while it moved.
spec fn have_stopped_in_time(before: [Coin], after: [Coin], ticks: Int) -> Bool {
  after.size == before.size and every i, coin in before {
    if coin.motion.tilt == 0 {
      after[i].age == coin.age
    } else if after[i].motion.tilt == 0 {
      coin.age < after[i].age <= coin.age + ticks
    }
  }
}

// Whether each coin that's still moving has had all of this time, with its contact point going
// round at its whirl, and faster for every millisecond that it has been settling.
spec fn have_whirled(before: [Coin], after: [Coin], ticks: Int) -> Bool {
  after.size == before.size and every i in 0..before.size {
    has_whirled(before[i], after[i])
      and if after[i].is_moving() {
        after[i].age == before[i].age + ticks
          and if before[i].state() == :settling {
            after[i].motion.whirl >= before[i].motion.whirl + ticks
          }
      }
  }
}

pub fn Counter.advance(edit self, ticks: Size) {
  claim terminates
  claim never panics
  claim have_fallen(old @coins, @coins, ticks * least_fall)
  claim have_whirled(old @coins, @coins, ticks)
  claim have_stopped_in_time(old @coins, @coins, ticks)

  // No knock sends a coin back to an earlier state, so a flat coin stays flat.
  claim every i, coin in old @coins { Int(@coins[i].state()) >= Int(coin.state()) }

  // Nor does a knock send a rolling or spinning coin straight to flat.
  claim every i, coin in old @coins {
    if coin.state() is :rolling | :spinning and ticks <= shortest_fall_time {
      @coins[i].is_moving()
    }
  }

  // However they collide, coins that are left alone for a minute all lie showing one face.
  claim if ticks >= 60_000 {
    every i, coin in old @coins { @coins[i].showing() == coin.top }
  }

  claim has_one_ending_each(old self, self)
  claim has_true_endings(old self, self, :came_to_rest)

  for done in 0..ticks {
    invariant have_fallen(old @coins, @coins, done * least_fall)
    invariant every i, coin in old @coins {
      last_stretch(@coins[i].motion) >= last_stretch(coin.motion) - done * greatest_fall
    }

    invariant have_whirled(old @coins, @coins, done)
    invariant have_stopped_in_time(old @coins, @coins, done)
    invariant has_one_ending_each(old self, self)
    invariant has_true_endings(old self, self, :came_to_rest)

    // The two steps spare the prover a long search.
    @move_coins()
    prove has_one_ending_each(old self, self)
    @part_coins()
    prove has_one_ending_each(old self, self)
    @keep_within_rails()
  }
}

fn Counter.move_coins(edit self) {
  claim have_fallen(old @coins, @coins, least_fall)
  claim have_whirled(old @coins, @coins, 1)
  claim every i, coin in old @coins {
    last_stretch(@coins[i].motion) >= last_stretch(coin.motion) - greatest_fall
  }

  claim every i, coin in old @coins { @coins[i].age == coin.age + Int(coin.is_moving()) }
  claim has_one_ending_each(old self, self)
  claim has_true_endings(old self, self, :came_to_rest)

  for edit coin in @coins {
    if not coin.is_moving() { continue }
    coin.tick()
    if not coin.is_moving() { @events.push(Event { cause: :came_to_rest, coin }) }
  }
}

// Knocks take no time, end no coin, and don't change how a slipping rim turns.
spec fn are_only_knocked(before: Counter, after: Counter) -> Bool {
  after.coins.size == before.coins.size
    and every i, coin in before.coins {
      after.coins[i].age == coin.age
        and after.coins[i].motion.tilt == coin.motion.tilt
        and if coin.slip is some(slip) {
          after.coins[i].slip?.missed_speed == slip.missed_speed
            and turns_alike(coin, after.coins[i])
        }
    }
    and have_whirled(before.coins, after.coins, 0)
    and keeps_events(before, after)
    and every at in before.events.size..after.events.size {
      after.events[at].cause is :hit_coin(_) | :hit_rail(_)
    }
}

fn Counter.part_coins(edit self) {
  claim have_fallen(old @coins, @coins, 0)
  claim are_only_knocked(old self, self)

  for later in 0..@coins.size {
    for earlier in 0..later { @part(earlier, later) }
  }
}

spec fn turns_alike(before: Coin, after: Coin) -> Bool {
  identical(after.face_rate(), before.face_rate())
    and identical(after.rim_rate(), before.rim_rate())
}

// Each coin keeps clear the circle that it will cover once it's flat.
fn Counter.part(edit self, first: Size, second: Size) {
  require first < second < @coins.size

  claim have_fallen(old @coins, @coins, 0)
  claim are_only_knocked(old self, self)

  // A roller doesn't change how a settling coin's face turns or its ridges click. It leaves the rim
  // slipping, so neither does any later knock.
  claim identical(self, old self) or every (one, other) in [(first, second), (second, first)] {
    if (old @coins)[one].state() == :settling and (old @coins)[other].state() == :rolling {
      turns_alike((old @coins)[one], @coins[one]) and @coins[one].slip is not none
    }
  }

  apart = @coins[first].place - @coins[second].place
  overlap = @coins[first].radius() + @coins[second].radius() - apart.length()
  if overlap <= 0.0 { return }

  // The push is slightly askew, or else a dead straight row of coins would jam between two rails.
  normal = (apart + apart.perpendicular() * 0.05).normalize() else point(1, 0)
  shove = min(overlap / 2.0, largest_shove)
  impact = knock_together(edit @coins[..second][first], edit @coins[second], normal, shove)
  if impact < softest_impact { return }
  @events.push(Event { cause: :hit_coin(impact), coin: @coins[first] })
  @events.push(Event { cause: :hit_coin(impact), coin: @coins[second] })
}

fn Counter.keep_within_rails(edit self) {
  claim have_fallen(old @coins, @coins, 0)
  claim are_only_knocked(old self, self)

  for edit coin in @coins {
    inward = within_rails(coin.place, coin.radius()) - coin.place
    normal = inward.normalize() else continue
    impact = coin.push(normal, inward.length())
    if impact >= softest_impact { @events.push(Event { cause: :hit_rail(impact), coin }) }
  }
}

// The middle of the slab if that's clear, and otherwise the place on it with the most room.
pub fn Counter.free_place(self, slab: Surface) -> Point {
  var best = slab.center()
  for (x, y) in [(-25, 52), (25, -52), (25, 52), (-25, -52), (-25, 0), (25, 0)] {
    place = slab.center() + point(F64(x), F64(y))
    if @room_at(place) > @room_at(best) { best = place }
  }

  best
}

fn Counter.room_at(self, place: Point) -> F64 {
  var room = ample_room
  for coin in @coins {
    room = min(room, (coin.place - place).length() - coin.radius())
  }

  room
}
