// A B+ tree of the windows of groups of timers. Those windows never overlap, so their ends alone
// put them in order, and a branch needs no note of the latest end below it.
//
// A window is kept as a Timer, whose deadline is the window's start.
import ./layout { Layout, holds }
import ./leaf_index { LeafIndex, Split }
import ./slices { insert_at }
import ./timer { Timer }

// A leaf is split as soon as it has one window fewer than its width.
const leaf_width = 32

// The unused part of a leaf is filled with the layout's padding. No deadline is after that, so a
// search can ignore the leaf's size.
type Leaf<L: Layout> {
  windows: [L.Packed; leaf_width] = [L.padding(); leaf_width],
  groups: [L.Index; leaf_width - 1] = [L.pack_index(0); leaf_width - 1],
  size: u32 = 0,
}

// Each leaf's fence in the index is the end of its last window. Groups are numbered in the order of
// insertion.
pub type WindowTree<L: Layout> {
  pub readonly layout: L,
  leaves: List<Leaf<L>>,
  index: LeafIndex<L>,
  group_count: Size = 0,
}

// Where a window is or would go, until the next insertion.
pub type Place { leaf: Size, slot: Size }

// A split moves the later half of a leaf, so the first leaf stays first.
pub const first_leaf = 0

pub fn WindowTree.new<L: Layout>(layout: L) -> WindowTree<L> {
  WindowTree<L> { layout, leaves: [Leaf<L> {}], index: LeafIndex.new<L>() }
}

// Finds the leaf for each timer's deadline.
pub inline fn WindowTree.find_leaves(self, timers: [L.Packed], edit found: [Size]) {
  require found.size == timers.size

  @index.find_leaves(@layout, timers, edit found)
}

pub inline fn WindowTree.prefetch(self, leaf: Size) { @leaves.prefetch(leaf) }

// Finds the earliest window that ends at `time` or later, or else the place after the last window.
//
// `guess` is `first_leaf`, or a leaf that `find_leaves` gave for this time, however long ago.
// Fences only move earlier, so every window before that leaf still ends too soon.
pub inline fn WindowTree.first_reaching(self, time: u64, guess: Size) -> Place {
  slot = @leaves[guess].slot_for(@layout, time)
  if slot < @leaves[guess].size { return Place { leaf: guess, slot } }

  leaf = @index.leaf_for(time)
  Place { leaf, slot: @leaves[leaf].slot_for(@layout, time) }
}

pub inline fn WindowTree.window_at(self, place: Place) -> Timer? {
  leaf = @leaves[place.leaf]
  if place.slot < leaf.size { @layout.unpack(leaf.windows[place.slot]) } else { none }
}

// Replaces a window with a part of itself, which keeps the order. Returns its group.
pub inline fn WindowTree.shrink(edit self, place: Place, part: Timer) -> Size {
  proved require holds(@layout, part)

  edit leaf = @leaves[place.leaf]
  end = @layout.unpack(leaf.windows[place.slot]).latest()
  leaf.windows[place.slot] = @layout.pack(part)
  group = L.unpack_index(leaf.groups[place.slot])
  if (place.slot == leaf.size - 1) & (part.latest() < end) {
    @index.move_fence(end, part.latest(), proof_only(place.leaf))
  }

  group
}

// Adds a window that overlaps no other, at the place that `first_reaching` gave for its start.
// Returns its group. Only the last leaf can get a new last window, so no fence changes.
pub inline fn WindowTree.insert(edit self, place: Place, window: Timer) -> Size {
  proved require holds(@layout, window)
  claim @layout == old @layout

  group = @group_count
  @group_count += 1

  edit leaf = @leaves[place.leaf]
  insert_at(edit leaf.windows, leaf.size, place.slot, @layout.pack(window))
  insert_at(edit leaf.groups, leaf.size, place.slot, L.pack_index(group))
  leaf.size += 1
  if leaf.size == leaf_width - 1 { @split_leaf(place.leaf) }
  group
}

// The end of each group's window.
pub inline fn WindowTree.ends(self) -> List<u64> {
  var ends = List.filled(@group_count, u64(0))
  for leaf in @leaves {
    for slot in 0..Int(leaf.size) {
      ends[L.unpack_index(leaf.groups[slot])] = @layout.unpack(leaf.windows[slot]).latest()
    }
  }

  ends
}

fn WindowTree.split_leaf(edit self, at: Size) {
  half = leaf_width / 2
  edit leaf = @leaves[at]
  var later = Leaf<L> { size: u32(half - 1) }
  later.windows[..half - 1].copy_from(leaf.windows[half..leaf_width - 1])
  later.groups[..half - 1].copy_from(leaf.groups[half..])
  leaf.windows[half..].fill(L.padding())
  leaf.size = u32(half)

  split = Split { fence: @layout.unpack(leaf.windows[half - 1]).latest(), node: @leaves.size }
  @leaves.push(later)
  @index.add_leaf(split, proof_only(at))
}

// Counts the windows that end before `time`. It doesn't stop early, since that would be hard to
// predict.
inline fn Leaf.slot_for(self, layout: L, time: u64) -> Size {
  // Two loops of 16 compile to fewer vector instructions than one of 32.
  half = leaf_width / 2
  var low = 0, high = 0
  for slot in 0..half { low += Int(layout.unpack(@windows[slot]).latest() < time) }
  for slot in half..leaf_width { high += Int(layout.unpack(@windows[slot]).latest() < time) }
  low + high
}
