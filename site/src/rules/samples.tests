// Coins for the tests to throw, and the counters, events and purses that are made from them.
import ./coin { Coin, Flick }
import ./counter { Cause, Counter, Event }
import ./currency { Design, Diameter, Edge, Face, Gauge, Kind, Metal, Stock, first_six }
import ./draft { Draft }
import ./purse { Purse }
import ./surface { Surface }

pub const minnow: Kind = Stock.minnow.kind()
pub const tide: Kind = Stock.tide.kind()
pub const compass: Kind = Stock.compass.kind()
pub const tower: Kind = Stock.tower.kind()
pub const sol: Kind = Stock.sol.kind()
pub const moon: Kind = Stock.moon.kind()

pub fn design_of(diameter: Diameter, gauge: Gauge, metal: Metal, edge: Edge) -> Design {
  Design { ..moon.design, diameter, gauge, metal, edge }
}

pub fn trial_of(design: Design) -> Kind {
  Kind { origin: :trial, label: "Trial", motto: "", design }
}

// The far corners of what can be designed.
pub const briefest: Kind = trial_of(design_of(20, 12, :tin, :faceted))
pub const grandest: Kind = trial_of(design_of(50, 40, :silver, :smooth))
pub const shrillest: Kind = trial_of(design_of(24, 26, :bronze, :milled))
pub const deepest: Kind = trial_of(design_of(50, 12, :gold, :scalloped))
pub const stoutest: Kind = trial_of(design_of(20, 30, :gold, :reeded))

pub const assorted: List<Kind> = first_six + [briefest, grandest, shrillest, deepest, stoutest]

// A counter this many milliseconds after these flicks, whose own events have been taken.
pub fn counter_with(flicks: [Flick], after: Size = 0) -> Counter {
  var counter = Counter()
  for flick in flicks { _ = counter.flick(flick) }
  _ = counter.take_events()
  counter.advance(after)
  counter
}

// An event for a coin that was dropped in the middle of a slab, `age` milliseconds earlier.
pub fn ending(cause: Cause, kind: Kind, surface: Surface, age: Int, top: Face = :heads) -> Event {
  var coin = Coin(0, Flick { kind, place: surface.center(), throw: :drop, strength: 0, top })
  for _ in 0..age { coin.tick() }
  Event { cause, coin }
}

pub fn named(name: Str) -> Draft { Draft { name, design: moon.design } }

// Each coin's serial is its position.
pub fn purse_of(names: [Str]) -> Purse {
  var purse = Purse()
  for i, name in names { purse.strike("{i}", named(name)) }
  purse
}

pub fn names_in(purse: Purse) -> List<Text> { purse.coins.map(coin => coin.name) }

pub fn records_in(purse: Purse) -> List<List<Int>> {
  purse.coins.map(coin => Surface.all.map(surface => coin.records.get(surface) else 0))
}
