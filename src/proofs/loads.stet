// Why sorting the uniform load sorts every load.
part of loads

// A time stays in its period, and never passes another.
proof fn keeps_order(bursts: Bursts, load: Load, a: Timer, b: Timer) {
  require a.deadline <= b.deadline < bursts.span,
    a.slack <= Int.max_value(),
    b.slack <= Int.max_value()
  claim bursts.squeezed(a, load).deadline <= bursts.squeezed(b, load).deadline

  unfold bursts.squeezed(a, load)
  unfold bursts.squeezed(b, load)
  cases load
}

proof fn stays_in_order<L: Layout>(loads: Loads<L>, load: Load) {
  require are_in_order(unpacked(loads.layout, loads.uniform))
  claim are_in_order(loads.timers(load))

  drawn = unpacked(loads.layout, loads.uniform)
  prove every j in 0..drawn.size {
    every i in 0..j {
      loads.timers(load)[i].deadline <= loads.timers(load)[j].deadline
    }
  } by {
    keeps_order(loads.bursts, load, drawn[i], drawn[j])
  }
}

proof fn keeps_timers<L: Layout>(sorted: Loads<L>, drawn: Loads<L>, load: Load) {
  require sorted.layout == drawn.layout, sorted.bursts == drawn.bursts
  require is_permutation(sorted.uniform, drawn.uniform)
  claim is_permutation(sorted.timers(load), drawn.timers(load))

  layout = drawn.layout
  permutation_map(sorted.uniform, drawn.uniform, timer => layout.unpack(timer))
  permutation_map(
    unpacked(layout, sorted.uniform),
    unpacked(layout, drawn.uniform),
    timer => drawn.bursts.squeezed(timer, load),
  )
}
