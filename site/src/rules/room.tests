import ./coin { Flick }
import ./samples { tide }

fn dropped_at(x: F64, y: F64) -> Coin {
  Coin(0, Flick { kind: tide, place: point(x, y), throw: :drop, strength: 0 })
}

expect free_place([dropped_at(0, 0)], :stone) == point(104, 0)
expect free_place([dropped_at(0, 0), dropped_at(-25, 52)], :glass) == point(25, -52)
