// Points and directions on the counter. Its origin is in the middle, x runs along it, and y runs
// toward its front. Distances are in millimeters.
import math { tau }
import vectors { Vec2, vec2 }
import ./motion { Bearing, full_lap }

pub type Point = Vec2<F64>

pub fn point(x: F64, y: F64) -> Point { vec2(x, y) }

pub fn toward(angle: F64) -> Point { point(angle.cos(), angle.sin()) }

pub fn angle_of(direction: Point) -> F64 { direction.y.atan2(direction.x) }

pub fn radians(bearing: Bearing) -> F64 { F64(bearing) / F64(full_lap) * tau }

pub fn bearing_of(angle: F64) -> Bearing {
  ((angle / tau).floor_mod(1.0) * F64(full_lap)).to_int_clamped(0, full_lap - 1)
}
