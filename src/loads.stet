// Generates timer loads, from bursty to uniform.
//
// The span is cut into equal periods, each with a center at a random time inside it. A deadline is
// drawn evenly from the span, and then squeezed toward its period's center.
import random
import ./timer { Timer }

const periods = 100

// A burst fills one part in `squeeze` of its period.
pub table Load | squeeze: Int {
  bursty       | 1000
  clustered    | 100
  loose        | 10
  patchy       | 2
  uniform      | 1
}

pub type TimerCount = Int where 1 <= it <= 1 << 48  // No list can be longer.

// What all the loads have in common. Times are in nanoseconds. A deadline and a slack are each
// below 2^63, so every window fits in 64 bits.
pub data Shape { timers: TimerCount, span: Int, min_slack: Int, max_slack: Int, seed: u64 }
  where span > 0, 0 <= min_slack <= max_slack

// The timers come in no order, as they would from callers with different timeouts.
pub fn generate(load: Load, shape: Shape) -> List<Timer> {
  var rng = random.new(shape.seed)
  period = shape.span.ceil_div(periods)
  centers = List.filled_by(shape.span.ceil_div(period), index => {
    start = index * period
    start + rng.below(min(period, shape.span - start))
  })

  List.filled_by(shape.timers, _ => {
    time = rng.below(shape.span)
    center = centers[time / period]
    deadline = center + (time - center) / load.squeeze
    Timer { deadline: u64(deadline), slack: u64(draw_slack(edit rng, shape)) }
  })
}

fn draw_slack(edit rng: random.Rng, shape: Shape) -> Int {
  // `between` can't take a range of 2^63 numbers.
  if shape.max_slack - shape.min_slack == Int.max_value() { return Int(rng.next() >> 1) }
  rng.between(shape.min_slack, shape.max_slack)
}
