// A B+ tree of the windows of groups of timers. Those windows never overlap, so their ends alone
// put them in order, and a branch needs no note of the latest end below it.
//
// A window is kept as a Timer, whose deadline is the window's start.
import ./layout { Layout, holds }
import ./timer { Timer }

// A node is split as soon as it has one item fewer than its width.
const leaf_width = 32
const branch_width = 16

// The unused part of a branch is filled with this, and of a leaf with the layout's padding. No
// deadline is after those, so a search can ignore the node's size.
const last_time = u64.max_value()

type Leaf<L: Layout> {
  windows: [L.Packed; leaf_width] = [L.padding(); leaf_width],
  groups: [L.Index; leaf_width - 1] = [L.pack_index(0); leaf_width - 1],
  size: u32 = 0,
}

// `fences[i]` is the end of the last window below `children[i]`. The last child has no fence.
type Branch<L: Layout> {
  fences: [u64; branch_width] = [last_time; branch_width],
  children: [L.Index; branch_width - 1] = [L.pack_index(0); branch_width - 1],
  size: u32 = 1,
}

// Every leaf is `height` levels below the root. Groups are numbered in the order of insertion.
pub type WindowTree<L: Layout> {
  pub readonly layout: L,
  leaves: List<Leaf<L>>,
  branches: List<Branch<L>> = [],
  root: Size = 0,
  height: Size = 0,
  group_count: Size = 0,
}

// Where a window is or would go, until the next insertion.
pub type Place { leaf: Size, slot: Size }

// A split moves the later half of a leaf, so the first leaf stays first.
pub const first_leaf = 0

pub fn WindowTree.new<L: Layout>(layout: L) -> WindowTree<L> {
  WindowTree<L> { layout, leaves: [Leaf<L> {}] }
}

// Finds the leaf for each timer's deadline. The searches go down a level at a time, side by side,
// so that their waits for memory overlap.
pub inline fn WindowTree.find_leaves(self, timers: [L.Packed], edit found: [Size]) {
  require found.size == timers.size

  found.fill(@root)
  for _ in 0..@height {
    for i, timer in timers {
      found[i] = @branches[found[i]].child_for(@layout.unpack(timer).deadline)
    }
  }
}

pub inline fn WindowTree.prefetch(self, leaf: Size) { @leaves.prefetch(leaf) }

// Finds the earliest window that ends at `time` or later, or else the place after the last window.
//
// `guess` is `first_leaf`, or a leaf that `find_leaves` gave for this time, however long ago.
// Fences only move earlier, so every window before that leaf still ends too soon.
pub inline fn WindowTree.first_reaching(self, time: u64, guess: Size) -> Place {
  slot = @leaves[guess].slot_for(@layout, time)
  if slot < @leaves[guess].size { return Place { leaf: guess, slot } }

  var node = @root
  for _ in 0..@height { node = @branches[node].child_for(time) }
  Place { leaf: node, slot: @leaves[node].slot_for(@layout, time) }
}

pub inline fn WindowTree.window_at(self, place: Place) -> Timer? {
  leaf = @leaves[place.leaf]
  if place.slot < leaf.size { @layout.unpack(leaf.windows[place.slot]) } else { none }
}

// Replaces a window with a part of itself, which keeps the order. Returns its group.
pub inline fn WindowTree.shrink(edit self, place: Place, part: Timer) -> Size {
  proved require holds(@layout, part)

  edit leaf = @leaves[place.leaf]
  end = @layout.unpack(leaf.windows[place.slot]).latest()
  leaf.windows[place.slot] = @layout.pack(part)
  group = L.unpack_index(leaf.groups[place.slot])
  if (place.slot == leaf.size - 1) & (part.latest() < end) { @move_fence(end, part.latest()) }
  group
}

// Adds a window that overlaps no other, at the place that `first_reaching` gave for its start.
// Returns its group. Only the last leaf can get a new last window, so no fence changes.
pub inline fn WindowTree.insert(edit self, place: Place, window: Timer) -> Size {
  proved require holds(@layout, window)
  claim @layout == old @layout

  group = @group_count
  @group_count += 1

  edit leaf = @leaves[place.leaf]
  insert_at(edit leaf.windows, leaf.size, place.slot, @layout.pack(window))
  insert_at(edit leaf.groups, leaf.size, place.slot, L.pack_index(group))
  leaf.size += 1
  if leaf.size == leaf_width - 1 { @split_leaf(place.leaf) }
  group
}

// The end of each group's window.
pub inline fn WindowTree.ends(self) -> List<u64> {
  var ends = List.filled(@group_count, u64(0))
  for leaf in @leaves {
    for slot in 0..Int(leaf.size) {
      ends[L.unpack_index(leaf.groups[slot])] = @layout.unpack(leaf.windows[slot]).latest()
    }
  }

  ends
}

// Records that a leaf's last window now ends earlier.
inline fn WindowTree.move_fence(edit self, from: u64, to: u64) {
  var node = @root
  for _ in 0..@height {
    edit branch = @branches[node]
    slot = branch.slot_for(from)
    if slot < branch.size - 1 and branch.fences[slot] == from { branch.fences[slot] = to }
    node = branch.child(slot)
  }
}

// The later half of a node, which has to be added to its parent, and the fence before it.
type Split { fence: u64, node: Size }

fn WindowTree.split_leaf(edit self, at: Size) {
  half = leaf_width / 2
  edit leaf = @leaves[at]
  var later = Leaf<L> { size: u32(half - 1) }
  later.windows[..half - 1].copy_from(leaf.windows[half..leaf_width - 1])
  later.groups[..half - 1].copy_from(leaf.groups[half..])
  leaf.windows[half..].fill(L.padding())
  leaf.size = u32(half)

  split = Split { fence: @layout.unpack(leaf.windows[half - 1]).latest(), node: @leaves.size }
  @leaves.push(later)
  if @add_leaf(@root, @height, split) is some(root_split) { @add_level(root_split) }
}

// Adds a new leaf below a node that's `height` levels up, and says if that node has split in turn.
simd fn WindowTree.add_leaf(edit self, node: Size, height: Size, leaf: Split) -> Split? {
  if height == 0 { return leaf }

  slot = @branches[node].slot_for(leaf.fence)
  split = try @add_leaf(@branches[node].child(slot), height - 1, leaf)
  @branches[node].add_child(slot, split)
  if @branches[node].size == branch_width - 1 { @split_branch(node) } else { none }
}

fn WindowTree.split_branch(edit self, at: Size) -> Split {
  half = branch_width / 2
  edit branch = @branches[at]
  var later = Branch<L> { size: u32(half - 1) }
  later.fences[..half - 1].copy_from(branch.fences[half..branch_width - 1])
  later.children[..half - 1].copy_from(branch.children[half..])
  fence = branch.fences[half - 1]
  branch.fences[half - 1..].fill(last_time)
  branch.size = u32(half)

  @branches.push(later)
  Split { fence, node: @branches.size - 1 }
}

// Puts a new root above the two halves of the old one.
fn WindowTree.add_level(edit self, split: Split) {
  var root = Branch<L> {}
  root.children[0] = L.pack_index(@root)
  root.add_child(0, split)
  @root = @branches.size
  @branches.push(root)
  @height += 1
}

// These two count the items that end before `time`. They don't stop early, since that would be hard
// to predict.
inline fn Leaf.slot_for(self, layout: L, time: u64) -> Size {
  // Two loops of 16 compile to fewer vector instructions than one of 32.
  half = leaf_width / 2
  var low = 0, high = 0
  for slot in 0..half { low += Int(layout.unpack(@windows[slot]).latest() < time) }
  for slot in half..leaf_width { high += Int(layout.unpack(@windows[slot]).latest() < time) }
  low + high
}

inline fn Branch.slot_for(self, time: u64) -> Size {
  var count = 0
  for slot in 0..branch_width { count += Int(@fences[slot] < time) }
  count
}

inline fn Branch.child(self, slot: Size) -> Size { L.unpack_index(@children[slot]) }

inline fn Branch.child_for(self, time: u64) -> Size { @child(@slot_for(time)) }

// Adds the later half of the child at `slot`.
fn Branch.add_child(edit self, slot: Size, split: Split) {
  insert_at(edit @fences, @size - 1, slot, split.fence)
  insert_at(edit @children, @size, slot + 1, L.pack_index(split.node))
  @size += 1
}

// Inserts an item among the first `used` of `items`.
inline fn insert_at<T: Plain>(edit items: [T], used: Size, at: Size, item: T) {
  items.copy_items(at, at + 1, used - at)
  items[at] = item
}
