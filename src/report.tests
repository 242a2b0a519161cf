import ./bench { Timings, WakeupCounts }
import ./loads { Load }

fn measured(load: Load, rounding_ns: List<F64>, tree_ns: List<F64>) -> Measurement {
  Measurement {
    load,
    wakeups: WakeupCounts { unmerged: 2000, rounding: 1500, tree: 1200, fewest: 1000 },
    timings: Timings {
      rounding: timing.Case { name: "rounding", samples_ns: rounding_ns },
      tree: timing.Case { name: "tree", samples_ns: tree_ns },
    },
  }
}

test "each figure is in its own column, and times are for one timer" {
  shape = Shape { timers: 2000, span: 1_500_000, min_slack: 500, max_slack: 50_000, seed: 9 }
  steady = List.filled(9, 3000.0)
  uneven = List.filled(3, 54_000.0) + List.filled(3, 60_000.0) + List.filled(3, 66_000.0)
  expected = """
    2,000 timers over 1.5ms, with 500ns to 50µs of slack (seed 9)

    Wakeups
    load     unmerged  rounding   tree  fewest  rounding/tree
    bursty      2,000     1,500  1,200   1,000           1.25
    uniform     2,000     1,500  1,200   1,000           1.25

    Nanoseconds per timer
    load     rounding  spread   tree  spread  rounding is
    bursty       1.50    0.0%  30.00   20.0%  20.00x faster
    uniform     30.00   20.0%   1.50    0.0%  20.00x slower

    """
  expect text(shape, [measured(:bursty, steady, uneven), measured(:uniform, uneven, steady)])
    == expected
}
