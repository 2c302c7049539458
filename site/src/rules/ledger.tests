import ./coin { Coin, Flick }
import ./counter { Counter }
import ./currency { Face, Kind }
import ./samples { ending, sol }

test "the ledger counts each ending once, and keeps the longest run on each slab" {
  var ledger = Ledger {}
  for age in [300, 500, 400] { ledger.enter(ending(:came_to_rest, sol, :wood, age)) }
  ledger.enter(ending(:came_to_rest, sol, :stone, 200, top: :tails))
  ledger.enter(ending(:slapped, sol, :stone, 900, top: :tails))
  ledger.enter(ending(:hit_coin(50.0), sol, :glass, 900, top: :tails))
  expect (ledger.heads, ledger.tails) == (3, 2)
  expect Surface.all.map(surface => ledger.longest(:sol, surface)) == [some(500), none, some(200)]
  expect ledger.longest(:moon, :wood) is none
}

type Step = flick(Kind, Surface, Face) | slap(Choice) | pick_up(Choice) | wait(u8)
type Choice = Int where 0 <= it < 3
type Steps = List<Step> where it.size <= 20

// The plain tally never reads an event. It just looks at the coins after each step.
test "the ledger agrees with a plain tally of the coins that were seen to stop" (steps: Steps) {
  set_time_limit(120s)
  var counter = Counter(), ledger = Ledger {}
  var faces = Map<Int, Face>(), left_alone = List<Coin>()
  for step in steps {
    match step {
      :flick(kind, slab, top) => {
        _ = counter.flick(Flick { kind, place: slab.center(), throw: :drop, strength: 0, top })
      }
      :slap(choice) => if counter.coins.get(choice)?.id is some(id) { counter.slap(id) }
      :pick_up(choice) => if counter.coins.get(choice)?.id is some(id) { counter.pick_up(id) }
      :wait(time) => counter.advance(Int(time) * 40)
    }

    for event in counter.take_events() { ledger.enter(event) }
    for coin in counter.coins {
      if coin.showing() is some(face) and not faces.has(coin.id) {
        faces[coin.id] = face
        if step is :wait(_) { left_alone.push(coin) }
      }
    }

    expect ledger.heads == faces.count((_, face) => face == :heads)
    expect ledger.tails == faces.count((_, face) => face == :tails)

    // A flat coin can be nudged across a seam before it's seen, so this takes the slabs together.
    for stock in Stock.all {
      expect Surface.all.filter_map(slab => ledger.longest(stock, slab)).max()
        == left_alone.filter(coin => coin.kind.origin == :stock(stock)).map(coin => coin.age).max()
    }
  }
}
