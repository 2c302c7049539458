// The top of the counter, which is inlaid with three slabs side by side.
import ./plane { Point, point }

pub const slab_width = 104.0
pub const half_length = slab_width * 1.5
pub const half_depth = 82.0

pub table Surface | label: Str | drag: u16 {
  wood            | "Wood"     | 950
  glass           | "Glass"    | 300
  stone           | "Stone"    | 520
}

pub fn Surface.center(self) -> Point { point(F64(Int(self) - 1) * slab_width, 0.0) }

pub fn Surface.under(place: Point) -> Surface {
  if place.x < -slab_width / 2.0 { return :wood }
  if place.x < slab_width / 2.0 { :glass } else { :stone }
}

// The nearest place at which a coin of this radius is clear of the rails.
pub fn within_rails(place: Point, radius: F64) -> Point {
  corner = point(half_length - radius, half_depth - radius)
  place.max(-corner).min(corner)
}
