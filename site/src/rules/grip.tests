import ./plane { point }
import ./samples { sol }

fn thrown(drag: F64, held: F64) -> (Throw, Int) {
  luck = Luck { top: :heads, turn: :clockwise, heading: 1.0 }
  flick = Grip { kind: sol, luck, from: point(5, 5), to: point(5.0, 5.0 + drag), held }.flick()
  (flick.throw, flick.strength)
}

expect thrown(0.0, 0.0) == (:drop, 100)
expect thrown(9.0, 200.0) == (:drop, 100)
expect thrown(9.0, 201.0) == (:spin, 0)
expect thrown(0.0, 700.0) == (:spin, 50)
expect thrown(0.0, 1e9) == (:spin, 100)
expect thrown(10.0, 0.0) == (:roll, 0)
expect thrown(-50.0, 5000.0) == (:roll, 50)
expect thrown(4000.0, 0.0) == (:roll, 100)
