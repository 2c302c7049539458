// A coin that's under a finger and hasn't been let go. One gesture gives all three throws: a tap
// drops the coin on its rim, holding winds up a spin, and dragging aims a roll.
import ./coin { Flick }
import ./currency { Face, Kind }
import ./motion { Percent, Throw, Turn }
import ./plane { Point, angle_of }

// These are in milliseconds.
const longest_tap = 200.0
const full_wind = 1200.0

// These are in millimeters. A shorter drag is just an unsteady finger.
const shortest_drag = 10.0
const full_drag = 90.0

// What the person can't choose about a flick.
pub data Luck { top: Face, turn: Turn, heading: F64 }

pub fn Luck.flick(self, kind: Kind, place: Point, throw: Throw, strength: Percent) -> Flick {
  Flick { kind, place, throw, strength, heading: @heading, turn: @turn, top: @top }
}

pub data Grip { kind: Kind, luck: Luck, from: Point, to: Point, held: F64 = 0.0 }

// The flick that letting go would give now.
pub fn Grip.flick(self) -> Flick {
  drag = @to - @from
  if drag.length() >= shortest_drag {
    strength = percent(drag.length(), shortest_drag, full_drag)
    return Flick { ..@luck.flick(@kind, @from, :roll, strength), heading: angle_of(drag) }
  }

  if @held <= longest_tap { return @luck.flick(@kind, @from, :drop, 100) }

  // The coin twists backward as it's wound up.
  strength = percent(@held, longest_tap, full_wind)
  heading = @luck.heading - F64(@luck.turn.sign * strength) / 40.0
  Flick { ..@luck.flick(@kind, @from, :spin, strength), heading }
}

fn percent(amount: F64, least: F64, most: F64) -> Percent {
  ((amount - least) / (most - least) * 100.0).to_int_clamped(0, 100)
}
