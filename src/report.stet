// Lays out the measurements as text.
import time { NanoDuration }
import unicode
import ./bench { Measurement }
import ./loads { Shape }

pub fn text(shape: Shape, measurements: [Measurement]) -> Text {
  "{heading(shape)}\n\nWakeups\n{wakeup_table(measurements)}"
}

fn heading(shape: Shape) -> Text {
  timers = "{shape.timers.with_commas()} {if shape.timers == 1 { "timer" } else { "timers" }}"
  span = NanoDuration { ns: shape.span }
  (least, most) = (NanoDuration { ns: shape.min_slack }, NanoDuration { ns: shape.max_slack })
  slack = if least == most { "{least}" } else { "{least} to {most}" }
  "{timers} over {span}, with {slack} of slack (seed {shape.seed})"
}

fn wakeup_table(measurements: [Measurement]) -> Text {
  var rows: List<List<Text>> = [["load", "unmerged", "rounding", "tree", "fewest", "rounding/tree"]]
  for measurement in measurements {
    counts = measurement.wakeups
    rows.push([
      measurement.load.name,
      counts.unmerged.with_commas(),
      counts.rounding.with_commas(),
      counts.tree.with_commas(),
      counts.fewest.with_commas(),
      (F64(counts.rounding) / F64(counts.tree)).to_fixed(2),
    ])
  }

  unicode.format_table(rows, [:left, :right, :right, :right, :right, :right])
}
