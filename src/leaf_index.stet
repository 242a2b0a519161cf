// The branches of a B+ tree, which say what leaf each time belongs to.
part proofs/leaf_index

import ./layout { Layout }
import ./slices { insert_at, remove_at }
import ./span { Span, are_apart }

// A branch is split as soon as it has one child fewer than its width. Branches are never merged, so
// removals can leave one with a single child.
const branch_width = 16

// The unused part of a branch is filled with this. No time is after it, so a search can ignore the
// branch's size.
const last_time = u64.max_value()

// `fences[i]` is the last time that belongs to `children[i]`. The last child has no fence.
type Branch<L: Layout> {
  fences: [u64; branch_width] = [last_time; branch_width],
  children: [L.Index; branch_width - 1] = [L.pack_index(0); branch_width - 1],
  size: u32 = 1,
}

// Leaves are at level 0, and the root is at level `height`.
pub type LeafIndex<L: Layout> {
  pub readonly branches: List<Branch<L>> = [],
  root: Size = 0,
  pub readonly height: Size = 0,
  spans: ProofOnly<Spans> = proof_only(Spans { leaves: [all_times()], branches: [], levels: [] }),
}

// It ends after the last time, so that the last leaf's end is never taken for a fence.
pub spec fn all_times() -> Span { Span { start: 0, end: 1 << 64 } }

// The times that belong to each leaf.
pub spec fn LeafIndex.leaf_spans(self) -> [Span] { @spans.leaves }

pub spec fn LeafIndex.is_valid(self) -> Bool {
  opaque

  claim if result { are_apart(@leaf_spans()) }

  @is_linked(no_split()) and @has_room() and @fence_count() <= @spans.leaves.size - 1
}

// Both times belong to the leaf, so a fence at `from` can move back to `to` and pass no other.
pub spec fn can_move(spans: [Span], leaf: Int, from: Int, to: Int) -> Bool {
  0 <= leaf < spans.size and spans[leaf].start <= to < from <= spans[leaf].end
}

// The later half of a node, which has to be added to its parent, and the fence before it.
pub data Split { fence: u64, node: Size }

// Every time belongs to leaf 0 at first.
pub fn LeafIndex.new<L: Layout>() -> LeafIndex<L> {
  claim result.is_valid() and result.leaf_spans() == [all_times()]
  claim never panics

  LeafIndex<L> {}
}

pub inline fn LeafIndex.leaf_for(self, time: u64) -> Size {
  proved require @is_valid()
  claim result < @leaf_spans().size and @leaf_spans()[result].has(time)
  claim never panics

  @node_for(time, 0, proof_only(no_split()))
}

// Finds the leaf for each timer's deadline. The searches go down a level at a time, side by side,
// so that their waits for memory overlap.
pub inline fn LeafIndex.find_leaves(self, layout: L, timers: [L.Packed], edit found: [Size]) {
  require found.size == timers.size
  proved require @is_valid()
  claim every i in 0..timers.size {
    found[i] < @leaf_spans().size and @leaf_spans()[found[i]].has(layout.unpack(timers[i]).deadline)
  }

  claim never panics

  prove @is_linked(no_split())
  found.fill(@root)
  for depth in 0..@height {
    invariant every j in 0..timers.size {
      @spans.leads_to(layout.unpack(timers[j]).deadline, @height - depth, found[j])
    }

    for i, timer in timers {
      invariant every j in 0..timers.size {
        @spans.leads_to(layout.unpack(timers[j]).deadline, @height - depth - Int(j < i), found[j])
      }

      found[i] = @branches[found[i]].child_for(layout.unpack(timer).deadline)
    }
  }
}

// If `leaf` ends at `from`, ends it at `to`, and gives the times in between to the next leaf.
pub inline fn LeafIndex.move_fence(edit self, from: u64, to: u64, leaf: ProofOnly<Size>) {
  proved require @is_valid() and can_move(@leaf_spans(), leaf, from, to)
  claim @is_valid() and @leaf_spans() == (old self).leaf_spans().map(span => span.moved(from, to))
  claim never panics

  spec before = self
  prove before.is_linked(no_split())
  var node = @root
  for depth in 0..@height {
    invariant @spans.leads_to(from, @height - depth, node)
    invariant every b in 0..@branches.size {
      if @spans.levels[b] > @height - depth {
        @branches[b].is_moved(before.branches[b], from, to)
      } else {
        identical(@branches[b], before.branches[b])
      }
    }

    edit branch = @branches[node]
    slot = branch.slot_for(from)
    if slot < branch.size - 1 and branch.fences[slot] == from { branch.fences[slot] = to }
    node = branch.child(slot)
  }

  proof moving_keeps_nested(@spans, leaf, from, to)
  prove every b in 0..@branches.size {
    @branches[b].is_linked(
      @spans.moved(from, to),
      @spans.levels[b],
      @spans.branches[b].moved(from, to),
      no_split(),
    )
  } by {
    moving_keeps_linked(before.branches[b], @branches[b], @spans, b, leaf, from, to)
  }

  @spans = proof_only(@spans.moved(from, to))
}

// If `leaf` ends at `end`, gives all of its times to the next leaf, so that no search reaches it
// again. The last leaf has no fence, so it stays.
pub fn LeafIndex.remove_leaf(edit self, end: u64, leaf: ProofOnly<Size>) {
  spec spans = (old self).leaf_spans()
  proved require @is_valid() and leaf < spans.size and spans[leaf].has(end)
  claim @is_valid()
  claim @leaf_spans()
    == if spans[leaf].end == end {
      spans.map(span => span.moved(end, spans[leaf].start - 1))
    } else {
      spans
    }

  claim never panics

  spec before = self
  fork = @fork_above(end, leaf) else return
  slot = @branches[fork].slot_for(end)
  prove slot < @branches[fork].size
    and @branches[fork].part(@spans.branches[fork], slot) == spans[leaf]
  fence = @branches[fork].remove_child(slot)

  // Removing that fence is the same as moving it to the leaf's other end.
  spec to = if fence < end { spans[leaf].end } else { spans[leaf].start - 1 }
  prove empties(spans[leaf], fence, to)
  proof emptying_keeps_nested(@spans, leaf, fence, to)
  proof removing_keeps_linked(
    before.branches[fork],
    @branches[fork],
    @spans,
    @spans.levels[fork],
    @spans.branches[fork],
    slot,
    fence,
    to,
  )
  prove every b in 0..@branches.size {
    if b != fork {
      before.branches[b].is_linked(
        @spans.moved(fence, to),
        @spans.levels[b],
        @spans.branches[b].moved(fence, to),
        no_split(),
      )
    }
  } by {
    emptying_keeps_linked(before, b, fork, leaf, fence, to)
  }

  @spans = proof_only(@spans.moved(fence, to))
  prove @is_linked(no_split())

  // A last child's times have gone to the leaf before it, which has to pass them on.
  if fence < end { @move_fence(end, fence, proof_only(before.leaf_for(fence))) }
}

// If `leaf` ends at `end`, returns the lowest branch that leads both to it and to some other leaf.
inline fn LeafIndex.fork_above(self, end: u64, leaf: ProofOnly<Size>) -> Size? {
  proved require @is_linked(no_split())
    and leaf < @spans.leaves.size
    and @spans.leaves[leaf].has(end)
  claim (result is not none) == (@spans.leaves[leaf].end == end)
  claim if result is some(fork) { @is_fork_above(fork, end, 0, @spans.leaves[leaf]) }
  claim never panics

  var node = @root, fork = @root, is_fence = false
  spec var span = all_times()
  for depth in 0..@height {
    invariant @spans.get(@height - depth, node) == span and span.has(end)
    invariant is_fence == (span.end == end)
    invariant @spans.are_around(end, @height - depth + 1, span)
    invariant span == all_times() or @is_fork_above(fork, end, @height - depth, span)

    branch = @branches[node]
    slot = branch.slot_for(end)
    if branch.size > 1 { fork = node }
    if slot < branch.size - 1 { is_fence = branch.fences[slot] == end }
    node = branch.child(slot)
    spec span = branch.part(span, slot)
  }

  if is_fence { fork } else { none }
}

// Adds the later half of the leaf `earlier`, and splits each branch that this fills. Few splits go
// past the first level, so each parent is found from the root.
pub simd fn LeafIndex.add_leaf(edit self, leaf: Split, earlier: ProofOnly<Size>) {
  spec spans = (old self).leaf_spans()
  proved require @is_valid() and leaf.node == spans.size <= L.max_index
  proved require earlier < spans.size and spans[earlier].start <= leaf.fence < spans[earlier].end
  claim @is_valid()
  claim @leaf_spans()
    == spans.with_item_at(earlier, spans[earlier].up_to(leaf.fence))
      + [spans[earlier].past(leaf.fence)]
  claim never panics

  @spans = proof_only(@spans.with_split(0, earlier, leaf.fence))
  spec leaves = @spans.leaves
  var split = leaf
  for level in 0..@height {
    invariant @awaits(pending(level, split)) and @spans.leaves == leaves and @height == old @height

    parent = @add_to_parent(level, split)
    if @branches[parent].size < branch_width - 1 { return }
    split = @split_branch(parent)
  }

  @add_level(split)
}

// Adds the later half of a node at this level to its parent, and returns that.
inline fn LeafIndex.add_to_parent(edit self, level: Size, split: Split) -> Size {
  proved require @awaits(pending(level, split)) and level < @height
  claim @is_linked(no_split()) and @fence_count() <= @spans.leaves.size - 1
  claim @spans == old @spans and @height == old @height
  claim result < @branches.size and @spans.levels[result] == level + 1
  claim every b in 0..@branches.size { b == result or @branches[b].size < branch_width - 1 }
  claim never panics

  parent = @node_for(split.fence, level + 1, proof_only(pending(level, split)))
  @branches[parent].add_child(@branches[parent].slot_for(split.fence), split)
  parent
}

inline fn LeafIndex.node_for(self, time: u64, level: Size, split: ProofOnly<Pending>) -> Size {
  proved require @is_linked(split) and split.level < level <= @height
  claim @spans.leads_to(time, level, result)
  claim never panics

  var node = @root
  for depth in 0..@height - level {
    invariant @spans.leads_to(time, @height - depth, node)

    node = @branches[node].child_for(time)
  }

  node
}

fn LeafIndex.split_branch(edit self, at: Size) -> Split {
  proved require @is_linked(no_split()) and @fence_count() <= @spans.leaves.size - 1 <= L.max_index
  proved require at < @branches.size and @branches[at].size == branch_width - 1
  proved require every b in 0..@branches.size { b == at or @branches[b].size < branch_width - 1 }
  claim @awaits(pending((old @spans).levels[at], result))
  claim @spans.leaves == (old @spans).leaves and @height == old @height
  claim never panics

  half = branch_width / 2
  edit branch = @branches[at]
  var later = Branch<L> { size: u32(half - 1) }
  later.fences[..half - 1].copy_from(branch.fences[half..branch_width - 1])
  later.children[..half - 1].copy_from(branch.children[half..])
  fence = branch.fences[half - 1]
  branch.fences[half - 1..].fill(last_time)
  branch.size = u32(half)

  @branches.push(later)
  @spans = proof_only(@spans.with_split(@spans.levels[at], at, fence))
  Split { fence, node: @branches.size - 1 }
}

// Puts a new root above the two halves of the old one.
fn LeafIndex.add_level(edit self, split: Split) {
  proved require @awaits(pending(@height, split))
  claim @is_valid() and @spans.leaves == (old @spans).leaves
  claim never panics

  var root = Branch<L> {}
  root.children[0] = L.pack_index(@root)
  root.add_child(0, split)
  @root = @branches.size
  @branches.push(root)
  @height += 1
  @spans = proof_only(
    Spans { ..@spans, branches: @spans.branches + [all_times()], levels: @spans.levels + [@height] }
  )
}

// Counts the fences before `time`. It doesn't stop early, since that would be hard to predict.
inline fn Branch.slot_for(self, time: u64) -> Size {
  proved require every j in 0..branch_width {
    every i in 0..j { @fences[i] <= @fences[j] }
  }

  claim result <= branch_width
    and every i in 0..branch_width { (@fences[i] < time) == (i < result) }
  claim never panics

  var count = 0
  for slot in 0..branch_width { count += Int(@fences[slot] < time) }

  count
}

inline fn Branch.child(self, slot: Size) -> Size { L.unpack_index(@children[slot]) }

inline fn Branch.child_for(self, time: u64) -> Size {
  proved require every j in 0..branch_width {
    every i in 0..j { @fences[i] <= @fences[j] }
  }

  @child(@slot_for(time))
}

// Adds the later half of the child at `slot`.
fn Branch.add_child(edit self, slot: Size, split: Split) {
  proved require slot < @size < branch_width - 1 and split.node <= L.max_index
  claim never panics

  insert_at(edit @fences, @size - 1, slot, split.fence)
  insert_at(edit @children, @size, slot + 1, L.pack_index(split.node))
  @size += 1
}

// Removes a child with the fence after it, or the one before it if it's the last. Returns the
// fence.
fn Branch.remove_child(edit self, slot: Size) -> u64 {
  proved require slot < @size and 2 <= @size < branch_width
  proved require every i in @size - 1..branch_width { @fences[i] == last_time }
  claim result == (old @fences)[min(slot, old @size - 2)]
  claim @is_without(old self, slot, min(slot, old @size - 2))
  claim never panics

  at = min(slot, @size - 2)
  fence = @fences[at]
  remove_at(edit @fences, @size - 1, at, last_time)
  remove_at(edit @children, @size, slot, L.pack_index(0))
  @size -= 1
  fence
}
