// How the counter maps to the screen. There's no perspective, so a coin's face is always just a
// squashed copy of its picture.
import math { pi }
import vectors { Vec3, vec3 }
import ../rules/plane { Point, point, toward }

// A place as the viewer has it, in millimeters. x is to their right, y toward them, and z up.
pub type Spot = Vec3<F64>

// The millimeters that have to fit in the picture. stage.css gives the stage these proportions.
const wide_frame = point(332, 160)
const tall_frame = point(184, 276)

pub data Camera {
  // The point of the counter that it looks at, and the pixel where that's drawn.
  target: Point = point(0, 0),
  origin: Point,
  // Pixels for each millimeter.
  scale: F64,
  yaw: F64 = 0.0,
  elevation: F64 = 0.91,
}

// Shows the whole counter. In a tall picture, as on a phone, it's seen from one end.
pub fn Camera.fitting(width: F64, height: F64) -> Camera {
  (frame, yaw) = if height > width { (tall_frame, pi / 2.0) } else { (wide_frame, 0.0) }
  Camera { origin: point(width, height) / 2, scale: min(width / frame.x, height / frame.y), yaw }
}

pub fn Camera.spot(self, place: Point) -> Spot {
  Vec3.of((place - @target).rotate(toward(@yaw)), 0.0)
}

// How far something moves on the screen when it moves by `step`.
pub fn Camera.shift(self, step: Spot) -> Point {
  point(step.x, step.y * @elevation.sin() - step.z * @elevation.cos()) * @scale
}

pub fn Camera.pixel(self, spot: Spot) -> Point { @origin + @shift(spot) }

// The point of the counter that's drawn at a pixel.
pub fn Camera.place(self, pixel: Point) -> Point {
  offset = (pixel - @origin) / @scale
  @target + point(offset.x, offset.y / @elevation.sin()).rotate(toward(-@yaw))
}

pub fn Camera.toward_eye(self) -> Spot { vec3(0.0, @elevation.cos(), @elevation.sin()) }
