// Finds the coins that have run into each other or a rail, and parts them. hit.stet has what a
// knock between two coins does to each.
part of counter

// Coins that overlap slide apart by at most this many millimeters a tick, so that none jumps.
const largest_shove = 0.4

// A graze at under this many millimeters a second makes no sound.
const softest_impact = 8.0

fn Counter.collide_coins(edit self) {
  claim keep_laws_of_motion(old @coins, @coins, 0)
  claim are_only_knocked(old self, self)

  for later in 0..@coins.size {
    for earlier in 0..later { @collide(earlier, later) }
  }
}

// Each coin keeps clear the circle that it will cover once it's flat.
fn Counter.collide(edit self, first: Size, second: Size) {
  require first < second < @coins.size

  claim keep_laws_of_motion(old @coins, @coins, 0)
  claim are_only_knocked(old self, self)

  // A roller doesn't change how a settling coin's face turns or its ridges click. It leaves the rim
  // slipping, so neither does any later knock.
  claim identical(self, old self) or every (one, other) in [(first, second), (second, first)] {
    if (old @coins)[one].state() == :settling and (old @coins)[other].state() == :rolling {
      turns_alike((old @coins)[one], @coins[one]) and @coins[one].slip is not none
    }
  }

  apart = @coins[first].place - @coins[second].place
  overlap = @coins[first].radius() + @coins[second].radius() - apart.length()
  if overlap <= 0.0 { return }

  // The push is slightly askew, or else a dead straight row of coins would jam between two rails.
  normal = (apart + apart.perpendicular() * 0.05).normalize() else point(1, 0)
  shove = min(overlap / 2.0, largest_shove)
  impact = knock_together(edit @coins[..second][first], edit @coins[second], normal, shove)
  if impact < softest_impact { return }
  @events.push(Event { cause: :hit_coin(impact), coin: @coins[first] })
  @events.push(Event { cause: :hit_coin(impact), coin: @coins[second] })
}

fn Counter.keep_within_rails(edit self) {
  claim keep_laws_of_motion(old @coins, @coins, 0)
  claim are_only_knocked(old self, self)

  for edit coin in @coins {
    inward = within_rails(coin.place, coin.radius()) - coin.place
    normal = inward.normalize() else continue
    impact = coin.push(normal, inward.length())
    if impact >= softest_impact { @events.push(Event { cause: :hit_rail(impact), coin }) }
  }
}

// Knocks take no time, end no coin, and don't change how a slipping rim turns.
spec fn are_only_knocked(before: Counter, after: Counter) -> Bool {
  after.coins.size == before.coins.size
    and every i, coin in before.coins {
      after.coins[i].age == coin.age
        and after.coins[i].motion.tilt == coin.motion.tilt
        and if coin.slip is some(slip) {
          after.coins[i].slip?.missed_speed == slip.missed_speed
            and turns_alike(coin, after.coins[i])
        }
    }
    and have_whirled(before.coins, after.coins, 0)
    and keeps_events(before, after)
    and every at in before.events.size..after.events.size {
      after.events[at].cause is :hit_coin(_) | :hit_rail(_)
    }
}

spec fn turns_alike(before: Coin, after: Coin) -> Bool {
  identical(after.face_rate(), before.face_rate())
    and identical(after.rim_rate(), before.rim_rate())
}
