// Generates timer loads, from bursty to uniform.
//
// The span is cut into equal periods, each with a center at a random time inside it. A deadline is
// drawn evenly from the span, and then squeezed toward its period's center.
import random
import ./divisor { Divisor }
import ./layout { Layout, Narrow }
import ./timer { Timer }

const periods = 100

// A burst fills one part in `squeeze` of its period.
pub table Load | squeeze: Int {
  bursty       | 1000
  clustered    | 100
  loose        | 10
  patchy       | 2
  uniform      | 1
}

pub type TimerCount = Int where 1 <= it <= 1 << 48  // No list can be longer.

// What all the loads have in common. Times are in nanoseconds. A deadline and a slack are each
// below 2^63, so every window fits in 64 bits.
pub data Shape { timers: TimerCount, span: Int, min_slack: Int, max_slack: Int, seed: u64 }
  where span > 0, 0 <= min_slack <= max_slack

// The layout can hold every timer that a load of this shape may have.
pub spec fn Shape.fits<L: Layout>(self, layout: L) -> Bool {
  @timers <= L.max_index and @span - 1 <= layout.max_deadline() and @max_slack <= layout.max_slack()
}

pub fn Shape.narrow_layout(self) -> Narrow? {
  claim if result is some(narrow) { @fits(narrow) }

  Narrow.fitting(@timers, u64(@span - 1), u64(@max_slack))
}

const squeezes: List<Divisor> = Load.all.map(load => Divisor.new(u64(load.squeeze)))

type Bursts { period: Divisor, centers: List<Int> }

fn Bursts.draw(edit rng: random.Rng, shape: Shape) -> Bursts {
  claim every center in result.centers { 0 <= center < shape.span }

  period = shape.span.ceil_div(periods)
  centers = List.filled_by(shape.span.ceil_div(period), index => {
    start = index * period
    start + rng.below(min(period, shape.span - start))
  })

  Bursts { period: Divisor.new(u64(period)), centers }
}

// A time stays in its period, and never passes another.
inline fn Bursts.squeeze(self, time: Int, load: Load) -> u64 {
  claim result <= time or any center in @centers { result <= center }

  center = @centers[Int(@period.divide(u64(time)))]
  offset = time - center
  u64(center + offset.sign() * Int(squeezes[Int(load)].divide(u64(offset.abs()))))
}

// The timers come in no order, as they would from callers with different timeouts.
pub fn generate<L: Layout>(layout: L, load: Load, shape: Shape) -> List<L.Packed> {
  proved require shape.fits(layout)

  var rng = random.new(shape.seed)
  bursts = Bursts.draw(edit rng, shape)
  List.filled_by(shape.timers, _ => {
    deadline = bursts.squeeze(rng.below(shape.span), load)
    layout.pack(Timer { deadline, slack: u64(draw_slack(edit rng, shape)) })
  })
}

// Every load's timers, in order of deadline. Each load is the uniform one squeezed, and squeezing
// keeps the order, so one sort serves them all.
pub type LoadsInOrder<L: Layout> { layout: L, bursts: Bursts, uniform: List<L.Packed> }

pub fn in_order<L: Layout>(layout: L, shape: Shape) -> LoadsInOrder<L> {
  proved require shape.fits(layout)

  var rng = random.new(shape.seed), uniform = generate(layout, :uniform, shape)
  L.sort_by_deadline(edit uniform)
  LoadsInOrder<L> { layout, bursts: Bursts.draw(edit rng, shape), uniform }
}

pub inline fn LoadsInOrder.timer_at(self, load: Load, position: Size) -> Timer {
  timer = @layout.unpack(@uniform[position])
  Timer { deadline: @bursts.squeeze(Int(timer.deadline), load), slack: timer.slack }
}

fn draw_slack(edit rng: random.Rng, shape: Shape) -> Int {
  claim shape.min_slack <= result <= shape.max_slack

  // `between` can't take a range of 2^63 numbers.
  if shape.max_slack - shape.min_slack == Int.max_value() { return Int(rng.next() >> 1) }
  rng.between(shape.min_slack, shape.max_slack)
}
