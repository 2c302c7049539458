import ./coin { Coin, Flick }
import ./counter { Cause }
import ./currency { Face }

fn ending(cause: Cause, surface: Surface, top: Face, age: Int) -> Event {
  var coin = Coin(0, Flick { kind: :sol, place: surface.center(), throw: :drop, strength: 0, top })
  for _ in 0..age { coin.tick() }
  Event { cause, coin }
}

test "it counts each ending once, and keeps the longest run on each slab" {
  var ledger = Ledger {}
  for age in [300, 500, 400] { ledger.enter(ending(:came_to_rest, :wood, :heads, age)) }
  ledger.enter(ending(:came_to_rest, :stone, :tails, 200))
  ledger.enter(ending(:slapped, :stone, :tails, 900))
  ledger.enter(ending(:hit_coin(50.0), :glass, :tails, 900))
  expect (ledger.heads, ledger.tails) == (3, 2)
  expect Surface.all.map(surface => ledger.longest(:sol, surface)) == [some(500), none, some(200)]
  expect ledger.longest(:moon, :wood) is none
}
