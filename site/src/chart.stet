// A chart of the contact point speeding up while the face slows down.
import ./rules/trace { Reading, Trace }

const left = 26.0
const width = 240.0
const bottom = 104.0

// Each tenfold rise in a rate is this much higher. Rates under a tenth lie along the bottom.
const decade = 30.0

fn height_of(rate: F64) -> F64 { bottom - decade * (max(rate, 0.1).log10() + 1.0) }

fn line(trace: Trace, rate: fn(Reading) -> F64) -> Text {
  points = trace.readings.map(reading => {
    x = left + width * F64(reading.age) / F64(trace.seconds() * 1000)
    "{x.to_fixed(1)},{height_of(rate(reading)).to_fixed(1)}"
  })

  points.join(" ")
}

pub view Chart(trace: Trace) {
  <svg
    viewBox="0 0 270 120"
    role="img"
    aria-label="The rates of the contact point and the face, over time"
  >
    for (rate, label) in [(0.1, "0.1"), (1.0, "1"), (10.0, "10"), (100.0, "100")] key label {
      <line x1={left} x2={left + width} y1={height_of(rate)} y2={height_of(rate)}/>
      <text x={left - 5.0} y={height_of(rate) + 3.0}>{label}</text>
    }
    <text x={left + 4.0} y="118">"0"</text>
    <text class="span" x={left + width} y="118">"{trace.seconds()} s"</text>
    <polyline class="turns" points={line(trace, reading => reading.turns)}/>
    <polyline class="laps" points={line(trace, reading => reading.laps)}/>
  </svg>
}
