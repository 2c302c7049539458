// The history of one coin's two rates, for the chart.
import ./coin { Coin }

// A reading is kept after this many milliseconds, or sooner if the whirl is climbing steeply.
const usual_gap = 100

pub data Reading { age: Int, laps: F64, turns: F64 }

pub type Trace { pub readonly id: Int, pub readonly readings: List<Reading> }

pub fn Trace.new(id: Int) -> Trace { Trace { id, readings: [] } }

pub fn Trace.note(edit self, coin: Coin) {
  if coin.id != @id or not coin.is_moving() { return }
  laps = coin.motion.laps_a_second()
  if @readings.last() is some(last)
      and coin.age < last.age + usual_gap
      and laps < last.laps * 1.05 {
    return
  }

  @readings.push(Reading { age: coin.age, laps, turns: coin.face_rate() })
}

// The time that the chart has to cover, which grows five seconds at a time.
pub fn Trace.seconds(self) -> Int { 5 * max(1, (@readings.last()?.age else 0).ceil_div(5000)) }
