// The pictures that are made once and drawn many times.
import ./hand
import ./picture/countertop { Slab, cut_slab }
import ./picture/faces { Faces }
import ./play
import ./rules/surface { Surface }
import ./tray

pub var slabs: List<Slab> = Surface.all.map(surface => cut_slab(surface))
var in_sight = Faces()

// There's no end to the designs, so this keeps the faces of just the coins that are in sight.
pub fn faces() -> Faces {
  out = play.counter.coins.map(coin => coin.kind) + hand.grips.map((_, grip) => grip.kind)
  @in_sight.keep(tray.kinds + out)
  @in_sight
}
