fn states_of(throw: Throw, strength: Percent, radius: Radius, drag: Drag) -> List<State> {
  var motion = Motion(throw, strength, radius, 0, :clockwise)
  var states: List<State> = [motion.state()]
  for _ in 0..60_000 {
    motion.tick(radius, drag)
    if states.last() != motion.state() { states.push(motion.state()) }
    if motion.state() == :flat { break }
  }

  states
}

expect states_of(:roll, 50, 15, 600) == [:rolling, :settling, :flat]
expect states_of(:spin, 50, 15, 600) == [:spinning, :settling, :flat]
expect states_of(:drop, 50, 15, 600) == [:settling, :flat]

test "a rolling coin that's knocked nearly to a halt spins on the spot" {
  var motion = Motion(:roll, 0, 15, 0, :clockwise)

  // It starts at 140 mm/s, which four knocks bring to 44 and a fifth to 33.
  for _ in 0..4 { motion.knock(0, 100) }
  expect motion.state() == :rolling
  motion.knock(0, 100)
  expect motion.state() == :spinning
}

test "a settling coin obeys the law of Euler's disk" (throw: Throw, strength: Percent) {
  radius = each(11, 21)
  var motion = Motion(throw, strength, radius, 0, :clockwise)
  while motion.state() != :flat {
    if motion.degrees() < 40.0 {
      expected = (27_000.0 / F64(radius) / motion.degrees()).sqrt()
      expect motion.laps_a_second().is_near(expected, 0.002)
    }

    motion.tick(radius, 1500)
  }
}

test "the contact point goes round either way" {
  // At 30° a coin of 9 mm makes 10 laps a second, which is a hundredth of a lap in a tick.
  (turn, expected) = each((Turn.clockwise, 0.01), (Turn.counterclockwise, 0.99))
  var motion = Motion(:drop, 0, 9, 0, turn)
  motion.tick(9, 0)
  expect (F64(motion.contact) / F64(full_lap)).is_near(expected, 0.0001)
}
