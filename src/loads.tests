import ./layout { Wide }

const sample = Shape { timers: 10_000, span: 1_000_000_000, min_slack: 3, max_slack: 7, seed: 1 }

// The plain version, which divides.
fn plain_timers(load: Load, shape: Shape) -> List<Timer> {
  var rng = random.new(shape.seed)
  period = shape.span.ceil_div(100)
  centers = List.filled_by(shape.span.ceil_div(period), index => {
    start = index * period
    start + rng.below(min(period, shape.span - start))
  })

  List.filled_by(shape.timers, _ => {
    time = rng.below(shape.span)
    center = centers[time / period]
    deadline = center + (time - center) / load.squeeze
    Timer { deadline: u64(deadline), slack: u64(draw_slack(edit rng, shape)) }
  })
}

// Compares the plain version with both layouts, if the shape fits the narrow one.
fn timers_of(load: Load, shape: Shape) -> List<Timer> {
  timers = generate(Wide {}, load, shape)
  expect timers == plain_timers(load, shape)
  if shape.narrow_layout() is some(narrow) {
    expect generate(narrow, load, shape).map(timer => narrow.unpack(timer)) == timers
  }

  timers
}

fn expect_within(load: Load, shape: Shape) {
  timers = timers_of(load, shape)
  expect timers.size == shape.timers
  for timer in timers {
    expect timer.deadline < shape.span and shape.min_slack <= timer.slack <= shape.max_slack
  }
}

test "timers stay within the shape" (load: Load, shape: Shape) {
  expect_within(load, Shape { ..shape, timers: shape.timers % 50 + 1 })
}

test "the shortest and longest spans and slacks" {
  most = Int.max_value()
  span = each(1, 99, 101, most)
  (min_slack, max_slack) = each((0, 0), (0, most), (1, most), (most, most))
  expect_within(each(Load.all), Shape { timers: 300, span, min_slack, max_slack, seed: 1 })
}

test "the seed decides the timers" {
  load = each(Load.all)
  expect timers_of(load, sample) == timers_of(load, sample)
  expect timers_of(load, sample) != timers_of(load, Shape { ..sample, seed: 2 })
}

test "every slack in the range is used" {
  expect Set.of(timers_of(:uniform, sample).map(timer => Int(timer.slack)))
    == Set.of([3, 4, 5, 6, 7])
}

test "bursts fill their share of each period" {
  (load, percent) =
    each((Load.bursty, 0.1), (:clustered, 1.0), (:loose, 10.0), (:patchy, 50.0), (:uniform, 100.0))
  period: u64 = 10_000_000
  bursts = timers_of(load, sample).map(timer => timer.deadline).group_by(time => time / period)
  expect bursts.size == 100
  for _, deadlines in bursts {
    times = deadlines.sorted()
    filled = 100.0 * F64(times[times.size - 1] - times[0]) / F64(period)
    expect 0.85 * percent <= filled <= percent
  }
}

test "a load in order has the same timers, by deadline" (load: Load, any_shape: Shape) {
  shape = Shape { ..any_shape, timers: any_shape.timers % 300 + 1 }
  expect_in_order(Wide {}, load, shape)
  if shape.narrow_layout() is some(narrow) { expect_in_order(narrow, load, shape) }
}

fn expect_in_order<L: Layout>(layout: L, load: Load, shape: Shape) {
  sorted = in_order(layout, shape)
  timers = List.filled_by(shape.timers, i => sorted.timer_at(load, i))
  expect timers.map(timer => timer.deadline).is_sorted()
  expect timers.sorted_by(timer => (timer.deadline, timer.slack))
    == timers_of(load, shape).sorted_by(timer => (timer.deadline, timer.slack))
}
