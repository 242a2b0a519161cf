// Generates timer loads, from bursty to uniform.
//
// The span is cut into equal periods, each with a center at a random time inside it. A deadline is
// drawn evenly from the span, and then squeezed toward its period's center.
part proofs/loads

import random
import ./divisor { Divisor }
import ./layout { Layout, Narrow, unpacked }
import ./timer { Timer, are_in_order }

const periods = 100

// A burst fills one part in `squeeze` of its period.
pub table Load | squeeze: Int {
  bursty       | 1000
  clustered    | 100
  loose        | 10
  patchy       | 2
  uniform      | 1
}

pub type TimerCount = Int where 1 <= it <= 1 << 48  // No list can be longer.

// What all the loads have in common. Times are in nanoseconds. A deadline and a slack are each
// below 2^63, so every window fits in 64 bits.
pub data Shape { timers: TimerCount, span: Int, min_slack: Int, max_slack: Int, seed: u64 }
  where span > 0, 0 <= min_slack <= max_slack

pub spec fn Shape.allows(self, timer: Timer) -> Bool {
  timer.deadline < @span and @min_slack <= timer.slack <= @max_slack
}

// The layout can hold every timer that a load of this shape may have.
pub spec fn Shape.fits<L: Layout>(self, layout: L) -> Bool {
  @timers <= L.max_index and @span - 1 <= layout.max_deadline() and @max_slack <= layout.max_slack()
}

pub fn Shape.narrow_layout(self) -> Narrow? {
  claim if result is some(narrow) { @fits(narrow) }

  Narrow.fitting(@timers, u64(@span - 1), u64(@max_slack))
}

const squeezes: List<Divisor> = Load.all.map(load => Divisor.new(u64(load.squeeze)))

type Bursts { span: Int, period: Divisor, centers: List<Int> }
  claim @centers.size * @period.value >= @span
  claim every center in @centers { 0 <= center < @span }
  claim every i in 0..@centers.size { i * @period.value <= @centers[i] < (i + 1) * @period.value }

fn Bursts.draw(edit rng: random.Rng, shape: Shape) -> Bursts {
  claim result.span == shape.span

  period = shape.span.ceil_div(periods)
  centers = List.filled_by(shape.span.ceil_div(period), index => {
    start = index * period
    start + rng.below(min(period, shape.span - start))
  })

  Bursts { span: shape.span, period: Divisor.new(u64(period)), centers }
}

// The plain version of `squeeze`, which divides. It leaves alone a timer that no load can have.
spec fn Bursts.squeezed(self, timer: Timer, load: Load) -> Timer {
  opaque

  claim result.slack == timer.slack
  claim if timer.deadline < @span { result.deadline < @span }

  if timer.deadline >= @span or timer.slack > Int.max_value() { return timer }
  time = Int(timer.deadline)
  center = @centers[time / @period.value]
  Timer { deadline: u64(center + (time - center) / load.squeeze), slack: timer.slack }
}

inline fn Bursts.squeeze(self, timer: Timer, load: Load) -> Timer {
  proved require timer.deadline < @span and timer.slack <= Int.max_value()
  claim result == @squeezed(timer, load)

  center = @centers[Int(@period.divide(timer.deadline))]
  offset = Int(timer.deadline) - center
  distance = Int(squeezes[Int(load)].divide(u64(offset.abs())))
  Timer { deadline: u64(center + offset.sign() * distance), slack: timer.slack }
}

// All that a seed decides. Each load is the uniform one, squeezed.
pub type Loads<L: Layout> { layout: L, bursts: Bursts, uniform: List<L.Packed> }
  claim every timer in @uniform {
    @layout.unpack(timer).deadline < @bursts.span and @layout.unpack(timer).slack <= Int.max_value()
  }

pub spec fn Loads.timers(self, load: Load) -> [Timer] {
  unpacked(@layout, @uniform).map(timer => @bursts.squeezed(timer, load))
}

// The timers come in no order, as they would from callers with different timeouts.
pub fn draw<L: Layout>(layout: L, shape: Shape) -> Loads<L> {
  proved require shape.fits(layout)
  claim result.layout == layout and result.bursts.span == shape.span
  claim result.uniform.size == shape.timers
  claim every timer in result.uniform { shape.allows(layout.unpack(timer)) }

  var rng = random.new(shape.seed)
  bursts = Bursts.draw(edit rng, shape)
  uniform = List.filled_by(shape.timers, _ => {
    deadline = u64(rng.below(shape.span))
    layout.pack(Timer { deadline, slack: u64(draw_slack(edit rng, shape)) })
  })

  Loads<L> { layout, bursts, uniform }
}

// One load's timers, in the order that they were drawn.
pub fn generate<L: Layout>(layout: L, load: Load, shape: Shape) -> List<L.Packed> {
  proved require shape.fits(layout)
  claim unpacked(layout, result) == draw(layout, shape).timers(load)
  claim result.size == shape.timers and every timer in result { shape.allows(layout.unpack(timer)) }
  claim never panics

  Loads { bursts, uniform, .. } = draw(layout, shape)
  var timers = uniform
  spec drawn = timers
  for at, edit timer in timers {
    invariant timers.size == drawn.size and every i in 0..timers.size {
      original = layout.unpack(drawn[i])
      layout.unpack(timers[i]) == if i < at { bursts.squeezed(original, load) } else { original }
    }

    timer = layout.pack(bursts.squeeze(layout.unpack(timer), load))
  }

  timers
}

// Every load's timers, in order of deadline. Squeezing keeps the order, so one sort serves them
// all.
pub fn in_order<L: Layout>(layout: L, shape: Shape) -> Loads<L> {
  proved require shape.fits(layout)
  claim every load: Load {
    is_permutation(result.timers(load), draw(layout, shape).timers(load))
  }

  claim every load: Load { are_in_order(result.timers(load)) }
  claim never panics

  var loads = draw(layout, shape)
  spec drawn = loads
  layout.sort_by_deadline(edit loads.uniform)
  prove every load: Load { is_permutation(loads.timers(load), drawn.timers(load)) } by {
    keeps_timers(loads, drawn, load)
  }

  prove every load: Load { are_in_order(loads.timers(load)) } by { stays_in_order(loads, load) }
  loads
}

// How many timers each load has.
pub fn Loads.size(self) -> Size { @uniform.size }

pub inline fn Loads.timer_at(self, load: Load, position: Size) -> Timer {
  claim position < @timers(load).size and result == @timers(load)[position]

  @bursts.squeeze(@layout.unpack(@uniform[position]), load)
}

fn draw_slack(edit rng: random.Rng, shape: Shape) -> Int {
  claim shape.min_slack <= result <= shape.max_slack

  // `between` can't take a range of 2^63 numbers.
  if shape.max_slack - shape.min_slack == Int.max_value() { return Int(rng.next() >> 1) }
  rng.between(shape.min_slack, shape.max_slack)
}
