// People slap twice, so a press that follows a slap closely is taken as part of it.
import ./plane { Point }

// In milliseconds of real time, and in millimeters.
const double_tap_time = 400.0
const double_tap_reach = 10.0

// Where on the counter a pointer came down, and when.
pub data Press { place: Point, time: F64 }

pub fn Press.is_soon_after(self, slap: Press) -> Bool { @time - slap.time <= double_tap_time }

pub fn Press.repeats(self, slap: Press) -> Bool {
  @is_soon_after(slap) and (@place - slap.place).length() <= double_tap_reach
}
