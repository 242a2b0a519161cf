// The branches of a B+ tree, which say what leaf each time belongs to.
import ./layout { Layout }
import ./slices { insert_at }

// A branch is split as soon as it has one child fewer than its width.
const branch_width = 16

// The unused part of a branch is filled with this. No time is after it, so a search can ignore the
// branch's size.
const last_time = u64.max_value()

// `fences[i]` is the last time that belongs to `children[i]`. The last child has no fence.
type Branch<L: Layout> {
  fences: [u64; branch_width] = [last_time; branch_width],
  children: [L.Index; branch_width - 1] = [L.pack_index(0); branch_width - 1],
  size: u32 = 1,
}

// Leaves are at level 0, and the root is at level `height`.
pub type LeafIndex<L: Layout> {
  pub readonly branches: List<Branch<L>> = [],
  root: Size = 0,
  pub readonly height: Size = 0,
}

// The later half of a node, which has to be added to its parent, and the fence before it.
pub data Split { fence: u64, node: Size }

// Every time belongs to leaf 0 at first.
pub fn LeafIndex.new<L: Layout>() -> LeafIndex<L> { LeafIndex<L> {} }

pub inline fn LeafIndex.leaf_for(self, time: u64) -> Size { @node_for(time, 0) }

// Finds the leaf for each timer's deadline. The searches go down a level at a time, side by side,
// so that their waits for memory overlap.
pub inline fn LeafIndex.find_leaves(self, layout: L, timers: [L.Packed], edit found: [Size]) {
  require found.size == timers.size

  found.fill(@root)
  for _ in 0..@height {
    for i, timer in timers {
      found[i] = @branches[found[i]].child_for(layout.unpack(timer).deadline)
    }
  }
}

// Ends a leaf earlier, and gives the times in between to the next.
pub inline fn LeafIndex.move_fence(edit self, from: u64, to: u64) {
  var node = @root
  for _ in 0..@height {
    edit branch = @branches[node]
    slot = branch.slot_for(from)
    if slot < branch.size - 1 and branch.fences[slot] == from { branch.fences[slot] = to }
    node = branch.child(slot)
  }
}

// Adds the later half of a leaf, and splits each branch that this fills. Few splits go past the
// first level, so each parent is found from the root.
pub simd fn LeafIndex.add_leaf(edit self, leaf: Split) {
  var split = leaf
  for level in 0..@height {
    parent = @node_for(split.fence, level + 1)
    @branches[parent].add_child(@branches[parent].slot_for(split.fence), split)
    if @branches[parent].size < branch_width - 1 { return }
    split = @split_branch(parent)
  }

  @add_level(split)
}

inline fn LeafIndex.node_for(self, time: u64, level: Size) -> Size {
  var node = @root
  for _ in level..@height { node = @branches[node].child_for(time) }
  node
}

fn LeafIndex.split_branch(edit self, at: Size) -> Split {
  half = branch_width / 2
  edit branch = @branches[at]
  var later = Branch<L> { size: u32(half - 1) }
  later.fences[..half - 1].copy_from(branch.fences[half..branch_width - 1])
  later.children[..half - 1].copy_from(branch.children[half..])
  fence = branch.fences[half - 1]
  branch.fences[half - 1..].fill(last_time)
  branch.size = u32(half)

  @branches.push(later)
  Split { fence, node: @branches.size - 1 }
}

// Puts a new root above the two halves of the old one.
fn LeafIndex.add_level(edit self, split: Split) {
  var root = Branch<L> {}
  root.children[0] = L.pack_index(@root)
  root.add_child(0, split)
  @root = @branches.size
  @branches.push(root)
  @height += 1
}

// Counts the fences before `time`. It doesn't stop early, since that would be hard to predict.
inline fn Branch.slot_for(self, time: u64) -> Size {
  var count = 0
  for slot in 0..branch_width { count += Int(@fences[slot] < time) }
  count
}

inline fn Branch.child(self, slot: Size) -> Size { L.unpack_index(@children[slot]) }

inline fn Branch.child_for(self, time: u64) -> Size { @child(@slot_for(time)) }

// Adds the later half of the child at `slot`.
fn Branch.add_child(edit self, slot: Size, split: Split) {
  insert_at(edit @fences, @size - 1, slot, split.fence)
  insert_at(edit @children, @size, slot + 1, L.pack_index(split.node))
  @size += 1
}
