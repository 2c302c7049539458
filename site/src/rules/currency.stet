// The invented coins in the tray, and what they're made of.
import ./motion { Radius }

// `sound_speed` is in meters a second, and `ring` is the seconds that a struck coin takes to fade.
// `softness` scales the drag, as a percentage.
pub table Metal | sound_speed: F64 | ring: F64 | softness: u8 {
  tin           | 2500.0           | 0.06      | 135
  copper        | 3750.0           | 0.35      | 110
  bronze        | 3500.0           | 1.1       | 90
  nickel        | 4900.0           | 0.5       | 85
  gold          | 2030.0           | 0.6       | 100
  silver        | 2680.0           | 1.4       | 85
}

// `bumps` is how many times the edge strikes the counter in one lap of the rim. `roughness` scales
// the drag, as a percentage.
pub table Edge | label: Str    | bumps: u8 | roughness: u8 {
  smooth       | "smooth edge" | 0         | 90
  reeded       | "36 ridges"   | 36        | 105
  milled       | "90 ridges"   | 90        | 95
  faceted      | "7 sides"     | 7         | 150
  scalloped    | "12 scallops" | 12        | 125
}

// Sizes are in millimeters. `hole` is the share of the radius that's punched out.
pub table Kind | label: Str | value: Int | metal: Metal | edge: Edge | radius: Radius
    | thickness: F64 | hole: F64 {
  minnow  | "Minnow"  | 1  | :tin    | :smooth    | 11 | 1.6 | 0.0
  tide    | "Tide"    | 2  | :copper | :reeded    | 14 | 2.0 | 0.0
  compass | "Compass" | 5  | :bronze | :smooth    | 16 | 2.0 | 0.2
  tower   | "Tower"   | 10 | :nickel | :faceted   | 17 | 2.6 | 0.0
  sol     | "Sol"     | 20 | :gold   | :scalloped | 19 | 2.4 | 0.0
  moon    | "Moon"    | 50 | :silver | :milled    | 22 | 3.2 | 0.0
}

pub type Face = heads | tails

pub fn Face.other(self) -> Face {
  if self == :heads { :tails } else { :heads }
}
