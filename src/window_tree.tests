import random
import ./layout { Wide }

const last_time = u64.max_value()

type Order = rising | falling | shuffled

fn WindowTree.place_for(self, time: u64) -> Place { @first_reaching(time, first_leaf) }

fn WindowTree.end_reaching(self, time: u64) -> u64? { @window_at(@place_for(time))?.latest() }

fn WindowTree.add(edit self, deadline: u64, slack: u64) -> ignorable Size {
  @insert(@place_for(deadline), Timer { deadline, slack })
}

// Window w is from 10w to 10w + 5.
fn tree_of(count: Size, order: Order) -> WindowTree<Wide> {
  var windows = List.filled_by(count, window => u64(window)), rng = random.new(1)
  match order {
    :rising => {}
    :falling => windows.reverse()
    :shuffled => rng.shuffle(edit windows)
  }

  var tree = WindowTree.new(Wide {})
  for group, window in windows { expect tree.add(10 * window, 5) == group }
  expect tree.ends() == windows.map(window => 10 * window + 5)
  tree
}

test "every window is found, whatever order they came in" {
  count = each(0, 1, 15, 16, 17, 30, 31, 32, 200, 5000)
  tree = tree_of(count, each(Order.all))
  for window in 0..count {
    for time in [10 * window, 10 * window + 5] {
      expect tree.end_reaching(u64(time)) == u64(10 * window + 5)
    }
  }

  expect tree.end_reaching(u64(10 * count)) is none
}

test "the tree stays shallow and about half full, even for sorted input" {
  tree = tree_of(5000, each(Order.all))
  expect tree.index.height <= 3
  expect tree.leaves.size <= 5000 / 15 + 1
  expect tree.index.branches.size <= tree.leaves.size / 6 + 1
}

test "a window that has shrunk is passed over" {
  var tree = tree_of(2000, :shuffled)
  for window in 0..1999 {
    start = u64(10 * window)
    group = tree.shrink(tree.place_for(start + 5), Timer { deadline: start, slack: 2 })
    expect tree.end_reaching(start + 2) == start + 2
    expect tree.end_reaching(start + 3) == start + 15
    if window % 100 == 0 { expect tree.ends()[group] == start + 2 }
  }
}

test "an old guess leads to the same place, after leaves have split and windows have shrunk" {
  var tree = tree_of(300, :shuffled)
  timers = List.filled_by(3010, time => Timer { deadline: u64(time), slack: 0 })
  var guesses: List<Size> = List.filled(timers.size, 0)
  tree.find_leaves(timers, edit guesses)

  for window in 0..300 {
    start = u64(10 * window)
    _ = tree.shrink(tree.place_for(start), Timer { deadline: start + 1, slack: 1 })
    tree.add(start + 4, 0)
    tree.add(start + 7, 1)
  }

  for i, timer in timers {
    expect tree.first_reaching(timer.deadline, guesses[i]) == tree.place_for(timer.deadline)
  }
}

test "a window that ends at the last time isn't taken for padding" {
  var tree = tree_of(each(0, 14, 15, 29, 30, 200), :rising)
  expect tree.end_reaching(last_time) is none
  tree.add(last_time, 0)
  for extra in 1..40 { tree.add(last_time - u64(extra), 0) }
  expect tree.end_reaching(last_time) == last_time
}
