// Merges timers whose windows overlap into groups, each of which fires at one time.
import cpu/simd512
import ./layout { Layout, holds }
import ./timer { Timer, is_in_window }
import ./window_tree { WindowTree, first_leaf }

// A large tree mostly waits for memory. So leaves are looked up for a batch of timers at once, and
// each is prefetched some timers before its turn. That changes no timer's group.
const batch_size = 64
const lead = 8

// Adds a timer to the earliest group whose window overlaps its own, and shrinks that window to the
// overlap. If there's none, it starts a group. Returns the group.
inline fn join_group<L: Layout>(edit tree: WindowTree<L>, timer: Timer, leaf_guess: Size) -> Size {
  proved require holds(tree.layout, timer)
  claim tree.layout == old tree.layout

  place = tree.first_reaching(timer.deadline, leaf_guess)
  if tree.window_at(place) is some(window) and window.deadline <= timer.latest() {
    (start, end) = (max(window.deadline, timer.deadline), min(window.latest(), timer.latest()))
    return tree.shrink(place, Timer { deadline: start, slack: end - start })
  }

  tree.insert(place, timer)
}

// The groups' windows never overlap, so each group is one wakeup.
pub data Schedule { fire_times: List<u64>, wakeups: Size }

// Takes the timers in the order given. Each one's fire time is the end of its group's window, once
// all of them have joined.
pub simd fn schedule<L: Layout>(layout: L, timers: [L.Packed]) -> Schedule {
  claim result.fire_times.size == timers.size
  tested claim every i in 0..timers.size {
    is_in_window(layout.unpack(timers[i]), result.fire_times[i])
  }

  tested claim result.wakeups == Set.of(result.fire_times).size

  simd512.enable()
  var tree = WindowTree.new(layout)

  // Each item is the timer's group at first, and its fire time in the end.
  var times = List<u64>()
  times.reserve(timers.size)

  // The leaves for the timers from `start` on.
  var guesses: [Size; batch_size + lead] = [first_leaf; batch_size + lead]
  for start in 0..timers.size by batch_size {
    rest = timers[start..]
    ahead = rest[min(lead, rest.size)..].first_items(batch_size)
    tree.find_leaves(ahead, edit guesses[lead..lead + ahead.size])
    for i, timer in rest.first_items(batch_size) {
      tree.prefetch(guesses[i + lead])
      times.push(u64(join_group(edit tree, layout.unpack(timer), guesses[i])))
    }

    guesses.copy_items(batch_size, 0, lead)
  }

  ends = tree.ends()
  for edit time in times { time = ends[Int(time)] }
  Schedule { fire_times: times, wakeups: ends.size }
}
