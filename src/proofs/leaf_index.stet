// What makes an index valid. Each node is given the span of times that lead to it, so that the
// rules only have to relate a branch to its own children. A removed node's span is empty.
part of leaf_index

// The span of each leaf, and the span and level of each branch.
spec data Spans { leaves: List<Span>, branches: List<Span>, levels: List<Int> }

spec fn Spans.get(self, level: Int, node: Int) -> Span? {
  if level == 0 { return @leaves.get(node) }
  if @levels.get(node) == level { @branches.get(node) } else { none }
}

spec fn Spans.leads_to(self, time: Int, level: Int, node: Int) -> Bool {
  @get(level, node) is some(span) and span.has(time)
}

// Spans at one level don't overlap, and no branch has just a part of a leaf.
spec fn Spans.are_nested(self) -> Bool {
  @levels.size == @branches.size
    and are_apart(@leaves)
    and (every b in 0..@branches.size { @branches[b].start <= @branches[b].end + 1 })
    and (every a in 0..@branches.size {
      every b in 0..@branches.size {
        a == b or @levels[a] != @levels[b] or not @branches[a].overlaps(@branches[b])
      }
    })
    and (every b in 0..@branches.size {
      every leaf in 0..@leaves.size {
        if @branches[b].overlaps(@leaves[leaf]) { @branches[b].contains(@leaves[leaf]) }
      }
    })
}

// Cuts a node's span at the fence, and gives the later half to a new node.
spec fn Spans.with_split(self, level: Int, node: Int, fence: Int) -> Spans {
  span = @get(level, node) else return self
  if level == 0 {
    return Spans {
      ..self,
      leaves: @leaves.with_item_at(node, span.up_to(fence)) + [span.past(fence)],
    }
  }

  Spans {
    leaves: @leaves,
    branches: @branches.with_item_at(node, span.up_to(fence)) + [span.past(fence)],
    levels: @levels + [level],
  }
}

spec fn Spans.moved(self, from: Int, to: Int) -> Spans {
  Spans {
    leaves: @leaves.map(span => span.moved(from, to)),
    branches: @branches.map(span => span.moved(from, to)),
    levels: @levels,
  }
}

// A split whose later half hasn't been added to its parent yet.
spec data Pending { level: Int, fence: Int, node: Int }

spec fn pending(level: Int, split: Split) -> Pending {
  Pending { level, fence: split.fence, node: split.node }
}

spec fn no_split() -> Pending { Pending { level: -1, fence: 0, node: 0 } }

// The node has the span that its parent gives it, or shares that with the later half of a split.
spec fn Spans.is_link(self, level: Int, node: Int, span: Span, split: Pending) -> Bool {
  if level == split.level and span.has(split.fence) {
    split.fence < span.end
      and @get(level, node) == span.up_to(split.fence)
      and @get(level, split.node) == span.past(split.fence)
  } else {
    @get(level, node) == span
  }
}

// The fences cut the span into a part for each child, and padding follows them.
spec fn Branch.divides(self, span: Span) -> Bool {
  1 <= @size < branch_width
    and (every i in 0..@size - 1 { span.start <= @fences[i] < span.end })
    and (every j in 0..@size - 1 {
      every i in 0..j { @fences[i] < @fences[j] }
    })
    and (every i in @size - 1..branch_width { @fences[i] == last_time })
}

// The times that lead to the child at `slot`.
spec fn Branch.part(self, span: Span, slot: Int) -> Span {
  require 0 <= slot < branch_width

  Span {
    start: if slot == 0 { span.start } else { @fences[slot - 1] + 1 },
    end: if slot == @size - 1 { span.end } else { @fences[slot] },
  }
}

spec fn Branch.is_linked(self, spans: Spans, level: Int, span: Span, split: Pending) -> Bool {
  @divides(span) and every slot in 0..@size {
    spans.is_link(level - 1, L.unpack_index(@children[slot]), @part(span, slot), split)
  }
}

// Every time leads from the root to one node at each level, as far down as the split.
spec fn LeafIndex.is_linked(self, split: Pending) -> Bool {
  @spans.are_nested()
    and @spans.branches.size == @branches.size
    and @height <= @branches.size
    and @spans.is_link(@height, @root, all_times(), split)
    and (every b in 0..@branches.size {
      1 <= @spans.levels[b] <= @height
        and @branches[b].is_linked(@spans, @spans.levels[b], @spans.branches[b], split)
    })
}

// Each branch has had a fence, so counting at least one for each shows that there are fewer
// branches than leaves.
spec fn LeafIndex.fence_count(self) -> Int { @branches.sum(branch => max(branch.size - 1, 1)) }

spec fn LeafIndex.has_room(self) -> Bool {
  every b in 0..@branches.size { @branches[b].size < branch_width - 1 }
}

// No branch is full, and the split's own fence hasn't been counted.
spec fn LeafIndex.awaits(self, split: Pending) -> Bool {
  @is_linked(split)
    and @has_room()
    and 0 <= split.level <= @height
    and @fence_count() <= @spans.leaves.size - 2
    and @spans.leaves.size - 1 <= L.max_index
    and split.node <= L.max_index
}

// It's the branch that it was before, but with any fence at `from` moved to `to`.
spec fn Branch.is_moved(self, before: Branch<L>, from: u64, to: u64) -> Bool {
  @size == before.size and identical(@children, before.children) and every i in 0..branch_width {
    @fences[i] == if i < @size - 1 and before.fences[i] == from { to } else { before.fences[i] }
  }
}

proof fn moving_keeps_nested(spans: Spans, leaf: Int, from: Int, to: Int) {
  require spans.are_nested(), can_move(spans.leaves, leaf, from, to)
  claim spans.moved(from, to).are_nested()
}

proof fn moving_keeps_linked<L: Layout>(
  before: Branch<L>,
  after: Branch<L>,
  spans: Spans,
  at: Int,
  leaf: Int,
  from: u64,
  to: u64,
) {
  require spans.are_nested(), can_move(spans.leaves, leaf, from, to), 0 <= at < spans.branches.size
  require before.is_linked(spans, spans.levels[at], spans.branches[at], no_split())
  require after.is_moved(before, from, to)
  claim after.is_linked(
    spans.moved(from, to),
    spans.levels[at],
    spans.branches[at].moved(from, to),
    no_split(),
  )

  // No other fence is passed on the way, since each is the end of a child's span.
  prove every i in 0..before.size - 1 { not (to <= before.fences[i] < from) }
}

// Each branch from this level up that `time` leads to has all of the span.
spec fn Spans.are_around(self, time: Int, level: Int, span: Span) -> Bool {
  every b in 0..@branches.size {
    if @levels.get(b) is some(own) and own >= level and @branches[b].has(time) {
      @branches[b].contains(span)
    }
  }
}

// On the way from the root to the node that has this level and span, `fork` is the last branch with
// more than one child.
spec fn LeafIndex.is_fork_above(self, fork: Int, time: Int, level: Int, span: Span) -> Bool {
  0 <= fork < @branches.size == @spans.branches.size
    and @spans.levels.size == @branches.size
    and 2 <= @branches[fork].size < branch_width
    and @spans.levels[fork] > level
    and @spans.branches[fork].has(time)
    and @spans.are_around(time, @spans.levels[fork], @spans.branches[fork])
    and (every slot in 0..@branches[fork].size {
      share = @branches[fork].part(@spans.branches[fork], slot)
      if share.has(time) { share == span }
    })
    and every b in 0..@branches.size {
      if level < @spans.levels[b] < @spans.levels[fork] and @spans.branches[b].has(time) {
        @branches[b].size == 1 and @spans.branches[b] == span
      }
    }
}

// Moving the cut at one end of the leaf to its other end leaves it no times.
spec fn empties(leaf: Span, from: Int, to: Int) -> Bool {
  not leaf.is_empty()
    and ((from == leaf.end and to == leaf.start - 1) or (from == leaf.start - 1 and to == leaf.end))
}

proof fn emptying_keeps_nested(spans: Spans, leaf: Int, from: Int, to: Int) {
  require spans.are_nested(), 0 <= leaf < spans.leaves.size, empties(spans.leaves[leaf], from, to)
  claim spans.moved(from, to).are_nested()
}

// The fork has the only fence at `from`, so no other branch has to change.
proof fn emptying_keeps_linked<L: Layout>(
  index: LeafIndex<L>,
  at: Int,
  fork: Int,
  leaf: Int,
  from: Int,
  to: Int,
) {
  spec spans = index.spans

  require index.is_linked(no_split()), 0 <= at < spans.branches.size, at != fork
  require 0 <= leaf < spans.leaves.size, empties(spans.leaves[leaf], from, to)
  require index.is_fork_above(fork, spans.leaves[leaf].end, 0, spans.leaves[leaf])
  require spans.branches[fork].has(from), spans.branches[fork].has(from + 1)

  claim index.branches[at].is_linked(
    spans.moved(from, to),
    spans.levels[at],
    spans.branches[at].moved(from, to),
    no_split(),
  )

  spec branch = index.branches[at]
  prove branch.is_linked(spans, spans.levels[at], spans.branches[at], no_split())
  prove every i in 0..branch.size - 1 { branch.fences[i] != from }
}

// It's the branch that it was before, but for the child at `slot` and the fence at `at`.
spec fn Branch.is_without(self, before: Branch<L>, slot: Int, at: Int) -> Bool {
  @size == before.size - 1
    and before.size < branch_width
    and (every i in 0..@size {
      identical(@children[i], before.children[if i < slot { i } else { i + 1 }])
    })
    and (every i in 0..@size - 1 {
      @fences[i] == before.fences[if i < at { i } else { i + 1 }]
    })
    and every i in 0..branch_width { i < @size - 1 or @fences[i] == last_time }
}

proof fn removing_keeps_linked<L: Layout>(
  before: Branch<L>,
  after: Branch<L>,
  spans: Spans,
  level: Int,
  span: Span,
  slot: Int,
  from: Int,
  to: Int,
) {
  require level >= 1, before.is_linked(spans, level, span, no_split())
  require before.size >= 2, 0 <= slot < before.size
  require after.is_without(before, slot, min(slot, before.size - 2))
  require from == before.fences[min(slot, before.size - 2)],
    empties(before.part(span, slot), from, to)
  claim after.is_linked(spans.moved(from, to), level, span.moved(from, to), no_split())
}
