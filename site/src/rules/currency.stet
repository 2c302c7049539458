// The invented coins, and what they're made of.
import json { Json }
import ./motion { Radius }

// `sound_speed` is in meters a second, and `ring` is the seconds that a coin's ring takes to fade.
// `softness` scales the drag, as a percentage.
pub table Metal | sound_speed: F64 | ring: F64 | softness: u8 {
  tin           | 2500.0           | 0.06      | 135
  copper        | 3750.0           | 0.35      | 110
  bronze        | 3500.0           | 1.1       | 90
  nickel        | 4900.0           | 0.5       | 85
  gold          | 2030.0           | 0.6       | 100
  silver        | 2680.0           | 1.4       | 85
}

// `bumps` is how many times the edge meets the counter in one lap of the rim. `roughness` scales
// the drag, as a percentage.
pub table Edge | label: Str    | bumps: u8 | roughness: u8 {
  smooth       | "smooth edge" | 0         | 90
  reeded       | "36 ridges"   | 36        | 105
  milled       | "90 ridges"   | 90        | 95
  faceted      | "7 sides"     | 7         | 150
  scalloped    | "12 scallops" | 12        | 125
}

// The first six coins, which every tray has.
pub table Stock | label: Str | motto: Str {
  minnow        | "Minnow"   | "SMALL FRY"
  tide          | "Tide"     | "EASY COME EASY GO"
  compass       | "Compass"  | "SPEND ME ANYWHERE"
  tower         | "Tower"    | "ALL TOWERS FALL"
  sol           | "Sol"      | "WHAT RISES MUST SET"
  moon          | "Moon"     | "NOTHING BUT CHANGE"
}

// In hertz.
pub const highest_pitch = 8000

// In millimeters.
pub type Diameter = Int where 20 <= it <= 50 and it % 2 == 0

// A thickness, in tenths of a millimeter.
pub type Gauge = Int where 12 <= it <= 40 and it % 2 == 0
pub type Value = Int where 1 <= it <= 99

// `emblem` is the coin whose emblem it bears.
pub data Design {
  diameter: Diameter,
  gauge: Gauge,
  metal: Metal,
  edge: Edge,
  emblem: Stock,
  has_hole: Bool,
  value: Value,
}

pub Design is Json

// These two are in millimeters.
pub fn Design.radius(self) -> Radius { @diameter / 2 }
pub fn Design.thickness(self) -> F64 { F64(@gauge) / 10.0 }

// The share of the radius that's punched out.
pub fn Design.hole(self) -> F64 {
  if @has_hole { 0.2 } else { 0.0 }
}

// A real disc rings at 0.253 × thickness × sound speed / radius². That's piercing, so these coins
// are an octave lower. The units are gathered into one division, so that a half hertz is exact.
pub fn Design.pitch(self) -> F64 {
  F64(253 * @gauge) * @metal.sound_speed / F64(5 * @diameter * @diameter)
}

pub fn Design.hertz(self) -> Int { @pitch().round().to_int_clamped() }

pub fn Design.is_playable(self) -> Bool { @pitch() <= F64(highest_pitch) }

// A random text that a visitor's own coin gets as it's struck.
pub type Serial = Text

// Which coin a piece is of. Two coins may share a name and a design, but never this.
pub type Origin = stock(Stock) | trial | own(Serial)

// All that there is to know of a piece. Each has its own copy, so nothing changes one that's out.
pub data Kind { origin: Origin, label: Text, motto: Text, design: Design }
  where design.is_playable()

table measures(stock: Stock) -> (Value, Metal, Edge, Diameter, Gauge) {
  :minnow  => (1, :tin, :smooth, 22, 16)
  :tide    => (2, :copper, :reeded, 28, 20)
  :compass => (5, :bronze, :smooth, 32, 20)
  :tower   => (10, :nickel, :faceted, 34, 26)
  :sol     => (20, :gold, :scalloped, 38, 24)
  :moon    => (50, :silver, :milled, 44, 32)
}

pub fn Stock.kind(self) -> Kind {
  (value, metal, edge, diameter, gauge) = measures(self)
  design = Design { diameter, gauge, metal, edge, emblem: self, has_hole: self == :compass, value }
  Kind { origin: :stock(self), label: @label, motto: @motto, design }
}

pub const first_six: List<Kind> = Stock.all.map(stock => stock.kind())

pub type Face = heads | tails

pub fn Face.other(self) -> Face {
  if self == :heads { :tails } else { :heads }
}
