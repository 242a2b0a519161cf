import random

type Order = rising | falling | shuffled

fn WindowTree.group_reaching(self, time: u64) -> Size? { @first_reaching(time)?.group }

// Group g's window ends at 10g + 5.
fn tree_of(count: Size, order: Order) -> WindowTree {
  var groups = List.filled_by(count, group => group), rng = random.new(1)
  match order {
    :rising => {}
    :falling => groups.reverse()
    :shuffled => rng.shuffle(edit groups)
  }

  var tree = WindowTree.new()
  for group in groups { tree.insert(u64(10 * group + 5), group) }
  tree
}

test "every window is found, whatever order they came in" {
  count = each(0, 1, 15, 16, 17, 200, 5000)
  tree = tree_of(count, each(Order.all))
  for group in 0..count {
    for time in [10 * group, 10 * group + 5] { expect tree.group_reaching(u64(time)) == group }
  }

  expect tree.group_reaching(u64(10 * count)) is none
}

test "the tree stays shallow and about half full, even for sorted input" {
  tree = tree_of(5000, each(Order.all))
  expect tree.height <= 4
  expect tree.nodes.size <= 5000 / 7 + 2
}

test "a window that has shrunk is passed over" {
  var tree = tree_of(200, :shuffled)
  for group in 0..199 {
    entry = tree.first_reaching(u64(10 * group + 5)) else panic("the window was inserted")
    tree.set_end(entry, u64(10 * group + 2))
    expect tree.group_reaching(u64(10 * group + 2)) == group
    expect tree.group_reaching(u64(10 * group + 3)) == group + 1
  }
}

test "a window that ends at the last time isn't taken for padding" {
  count = each(0, 14, 15, 200)
  var tree = tree_of(count, :rising)
  expect tree.group_reaching(u64.max_value()) is none
  tree.insert(u64.max_value(), count)
  for extra in 1..40 { tree.insert(u64.max_value() - u64(extra), count + extra) }
  expect tree.group_reaching(u64.max_value()) == count
}
