// Lays out the measurements as text.
import time { NanoDuration }
import unicode
import extra/timing
import ./fires { Fires }
import ./loads { Shape }
import ./measurement { Measurement }
import ./trace { Trace }
import ./turns { Rounds }

pub fn text(shape: Shape, measurements: [Measurement]) -> Text {
  with_tables(heading(shape), measurements, shape.timers)
}

pub fn trace_text(trace: Trace, measurement: Measurement) -> Text {
  with_tables(trace_heading(trace), [measurement], trace.timers.size)
}

fn with_tables(first_line: Str, measurements: [Measurement], timers: Int) -> Text {
  var sections: List<Text> = ["{first_line}\n", "Wakeups\n{wakeup_table(measurements)}"]

  // Every row is timed if any is, and all on timers of one size.
  if measurements.first()?.timings is some(timings) {
    title = "Nanoseconds per timer ({timings.timer_bytes}-byte timers)"
    sections.push("{title}\n{timing_table(measurements, timers)}")
  }

  sections.join("\n")
}

fn timer_count(timers: Int) -> Text {
  "{timers.with_commas()} {if timers == 1 { "timer" } else { "timers" }}"
}

fn heading(shape: Shape) -> Text {
  span = NanoDuration { ns: shape.span }
  (least, most) = (NanoDuration { ns: shape.min_slack }, NanoDuration { ns: shape.max_slack })
  slack = if least == most { "{least}" } else { "{least} to {most}" }
  timers = "{timer_count(shape.timers)} over {span}, with {slack} of slack"
  "{timers}, set in random order (seed {shape.seed})"
}

fn trace_heading(trace: Trace) -> Text {
  unmatched = trace.unmatched_cancels
  counts = [
    (trace.late_count(), "set late"),
    (trace.missed_count(), "missed"),
    (unmatched, if unmatched == 1 { "unmatched cancel" } else { "unmatched cancels" }),
  ]
  var line = "{timer_count(trace.set_count())} from the trace"
  for (count, words) in counts {
    if count > 0 { line.add(", {count.with_commas()} {words}") }
  }

  line
}

fn wakeup_table(measurements: [Measurement]) -> Text {
  var rows: List<List<Text>> = [["load", "unmerged", "rounding", "tree", "fewest", "rounding/tree"]]
  for measurement in measurements {
    (counts, tree) = (measurement.counts, measurement.tree_wakeups)
    rows.push([
      measurement.name,
      counts.unmerged.with_commas(),
      counts.rounding.with_commas(),
      tree.with_commas(),
      counts.fewest.with_commas(),
      if tree == 0 { "-" } else { (F64(counts.rounding) / F64(tree)).to_fixed(2) },
    ])
  }

  unicode.format_table(rows, [:left, :right, :right, :right, :right, :right])
}

fn timing_table(measurements: [Measurement], timers: Int) -> Text {
  var rows: List<List<Text>> = [["load", "rounding", "spread", "tree", "spread", "rounding is"]]
  for measurement in measurements {
    rounds = measurement.timings?.rounds else panic("every row is timed if any is")
    rows.push([
      measurement.name,
      time_per_timer(rounds.rounding, timers),
      spread(rounds.rounding),
      time_per_timer(rounds.tree, timers),
      spread(rounds.tree),
      speed_ratio(rounds),
    ])
  }

  unicode.format_table(rows, [:left, :right, :right, :right, :right, :left])
}

fn time_per_timer(case: timing.Case, timers: Int) -> Text {
  (case.median() / F64(timers)).to_fixed(2)
}

fn spread(case: timing.Case) -> Text { "{(100.0 * case.relative_spread()).to_fixed(1)}%" }

// The ratio and its direction come from the two medians, which are the row's timings. `compare`
// only says whether the rounds bear that out: its own figure is the median of each round's ratio,
// which can be far from the timings, or even point the other way.
fn speed_ratio(rounds: Rounds) -> Text {
  by_rounds = rounds.rounding.compare(rounds.tree)
  if by_rounds is :too_short { return "too short to tell" }

  (rounding, tree) = (rounds.rounding.median(), rounds.tree.median())
  (ratio, is_clear) = if rounding < tree {
    ("{(tree / rounding).to_fixed(2)}x faster", by_rounds is :faster(_))
  } else if rounding > tree {
    ("{(rounding / tree).to_fixed(2)}x slower", by_rounds is :slower(_))
  } else {
    ("1.00x", false)
  }

  if is_clear { ratio } else { "not clear ({ratio})" }
}

const piece_size = 1 << 16

// Lists what becomes of each set. There may be millions, so it's written a piece at a time.
pub fn list_fires<E>(trace: Trace, fires: Fires, write: fn([u8]) fails E) {
  var piece = copy "name deadline slack rounding tree\n".bytes
  for set in 0..trace.set_count() {
    if piece.size >= piece_size {
      write(piece)
      piece.clear()
    }

    given = trace.as_given(set)
    piece.extend(trace.name(set))
    if trace.timer_number(set) is some(number) {
      (rounding, tree) = (fire_time(fires.rounding[number]), fire_time(fires.tree[number]))
      piece.extend(" {given.deadline} {given.slack} {rounding} {tree}\n")
    } else {
      piece.extend(" {given.deadline} {given.slack} missed missed\n")
    }
  }

  write(piece)
}

fn fire_time(time: u64?) -> Text {
  if time is some(ns) { "{ns}" } else { "canceled" }
}
