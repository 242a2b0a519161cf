// What makes a tree valid: its leaves hold each group's window once, in order, and in the leaf that
// the index gives for it.
part of window_tree

spec fn Leaf.window(self, layout: L, slot: Int) -> Span {
  require 0 <= slot < leaf_width

  layout.unpack(@windows[slot]).window()
}

spec fn Leaf.group(self, slot: Int) -> Int {
  if 0 <= slot < leaf_width - 1 { L.unpack_index(@groups[slot]) } else { 0 }
}

// Its windows are in order, and padding follows them.
spec fn Leaf.is_sorted(self, layout: L) -> Bool {
  @size < leaf_width
    and (every j in 0..@size {
      every i in 0..j { @window(layout, i).end < @window(layout, j).start }
    })
    and (every slot in @size..leaf_width { @window(layout, slot).end >= layout.max_deadline() })
}

// Its windows are inside the span. Unless it's the last leaf or has been removed, the span ends
// with its last window.
spec fn Leaf.fills(self, layout: L, span: Span) -> Bool {
  @is_sorted(layout)
    and (every slot in 0..@size { span.contains(@window(layout, slot)) })
    and (span.end == all_times().end
      or span.is_empty()
      or (@size > 0 and @window(layout, @size - 1).end == span.end))
}

// Of the first `seen` slots, just the first `count` end before `time`.
spec fn Leaf.counts_early(self, layout: L, time: Int, seen: Int, count: Int) -> Bool {
  0 <= count <= seen <= leaf_width
    and every i in 0..seen { (@window(layout, i).end < time) == (i < count) }
}

// Just the windows before `slot` end before `time`.
spec fn Leaf.is_slot_for(self, layout: L, time: Int, slot: Int) -> Bool {
  0 <= slot <= @size < leaf_width
    and every i in 0..@size { (@window(layout, i).end < time) == (i < slot) }
}

spec fn WindowTree.is_in_order(self) -> Bool {
  @index.is_valid()
    and @index.leaf_spans().size == @leaves.size
    and @is_guess_for(first_leaf, 0)
    and every leaf in 0..@leaves.size { @leaves[leaf].fills(@layout, @index.leaf_spans()[leaf]) }
}

// The leaves agree with `windows` and `places`, which only proofs see.
spec fn WindowTree.has_each_group_once(self) -> Bool {
  @windows.size == @group_count
    and @places.size == @group_count <= L.max_index
    and (every group in 0..@group_count {
      place = @places[group]
      @windows[group] == no_times()
        or (0 <= place.leaf < @leaves.size
          and 0 <= place.slot < @leaves[place.leaf].size
          and @leaves[place.leaf].group(place.slot) == group)
    })
    and (every leaf in 0..@leaves.size {
      @leaves[leaf].size < leaf_width and every slot in 0..@leaves[leaf].size {
        group = @leaves[leaf].group(slot)
        0 <= group < @group_count
          and @places[group].leaf == leaf
          and @places[group].slot == slot
          and @windows[group] == @leaves[leaf].window(@layout, slot)
      }
    })
}

spec fn WindowTree.has_room(self) -> Bool {
  every leaf in 0..@leaves.size { @leaves[leaf].size < leaf_width - 1 }
}

// A Place, for proofs to do arithmetic on.
spec data Position { leaf: Int, slot: Int }

spec fn Position.after_insert(self, at: Place) -> Position {
  if @leaf == at.leaf and @slot >= at.slot {
    Position { leaf: @leaf, slot: @slot + 1 }
  } else {
    self
  }
}

spec fn Position.after_remove(self, at: Place) -> Position {
  if @leaf == at.leaf and @slot > at.slot {
    Position { leaf: @leaf, slot: @slot - 1 }
  } else {
    self
  }
}

spec fn Position.after_split(self, at: Int, later: Int) -> Position {
  half = leaf_width / 2
  if @leaf == at and @slot >= half { Position { leaf: later, slot: @slot - half } } else { self }
}
