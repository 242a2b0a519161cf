// Why sorting the uniform load sorts every load.
part of loads

proof fn stays_in_order<L: Layout>(loads: Loads<L>, load: Load) {
  require are_in_order(unpacked(loads.layout, loads.uniform))
  claim are_in_order(loads.timers(load))

  drawn = unpacked(loads.layout, loads.uniform)

  // A time stays in its period, and never passes another.
  prove every j in 0..drawn.size {
    every i in 0..j {
      loads.timers(load)[i].deadline <= loads.timers(load)[j].deadline
    }
  }
}

proof fn keeps_timers<L: Layout>(sorted: Loads<L>, drawn: Loads<L>, load: Load) {
  require sorted.layout == drawn.layout, sorted.bursts == drawn.bursts
  require is_permutation(sorted.uniform, drawn.uniform)
  claim is_permutation(sorted.timers(load), drawn.timers(load))
}
