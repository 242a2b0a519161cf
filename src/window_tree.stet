// A B+ tree of the windows of groups of timers. Those windows never overlap, so their ends alone
// put them in order, and a branch needs no note of the latest end below it.
//
// A window is kept as a Timer, whose deadline is the window's start.
part proofs/window_tree

import ./layout { Layout, holds }
import ./leaf_index { LeafIndex, Split, all_times }
import ./slices { insert_at, remove_at }
import ./span { Span, are_apart, no_times }
import ./timer { Timer }

// A leaf is split as soon as it has one window fewer than its width. Leaves are never merged, but
// an empty one leaves the index, unless it's the last. Its number isn't reused, so guesses stay
// good.
const leaf_width = 32

// The unused part of a leaf is filled with the layout's padding. No deadline is after that, so a
// search can ignore the leaf's size.
type Leaf<L: Layout> {
  windows: [L.Packed; leaf_width] = [L.padding(); leaf_width],
  groups: [L.Index; leaf_width - 1] = [L.pack_index(0); leaf_width - 1],
  size: u32 = 0,
}

// Each leaf's fence in the index is the end of its last window. Groups are numbered in the order of
// insertion, and one that was removed has no times in its window.
pub type WindowTree<L: Layout> {
  pub readonly layout: L,
  leaves: List<Leaf<L>>,
  index: LeafIndex<L>,
  group_count: Size = 0,
  pub readonly windows: ProofOnly<List<Span>> = proof_only([]),  // by group
  places: ProofOnly<List<Position>> = proof_only([]),            // by group
}

pub spec fn WindowTree.is_valid(self) -> Bool {
  opaque

  claim if result { are_apart(@windows) and @is_guess_for(first_leaf, 0) }

  @is_in_order() and @has_each_group_once() and @has_room() and @leaves.size <= @group_count + 1
}

// Where a window is or would go, until the next insertion or removal.
pub type Place { leaf: Size, slot: Size }

// The group whose window is at the place.
pub spec fn WindowTree.group_at(self, place: Place) -> Int? {
  if place.leaf < @leaves.size and place.slot < @leaves[place.leaf].size {
    @leaves[place.leaf].group(place.slot)
  } else {
    none
  }
}

// The place is where a window that starts at `time` would go.
pub spec fn WindowTree.is_place_for(self, place: Place, time: Int) -> Bool {
  @index.leaf_spans().get(place.leaf) is some(span)
    and span.has(time)
    and place.leaf < @leaves.size
    and @leaves[place.leaf].is_slot_for(@layout, time, place.slot)
}

// No earlier window ends at `time` or later, and the group's does, if there's a group.
pub spec fn WindowTree.is_first_reaching(self, group: Int?, time: Int) -> Bool {
  found = group else return @windows.all(window => window.end < time)
  0 <= found < @windows.size and @windows[found].end >= time and every other in 0..@windows.size {
    other == found or @windows[other].end < time or @windows[other].start > @windows[found].end
  }
}

// `time` belongs to this leaf or a later one.
pub spec fn WindowTree.is_guess_for(self, leaf: Int, time: Int) -> Bool {
  0 <= leaf < @index.leaf_spans().size and @index.leaf_spans()[leaf].start <= time
}

// No leaf starts later than it did, so an old guess is still good.
pub spec fn WindowTree.keeps_guesses(self, before: WindowTree<L>) -> Bool {
  @layout == before.layout
    and @index.leaf_spans().size >= before.index.leaf_spans().size
    and every leaf in 0..before.index.leaf_spans().size {
      @index.leaf_spans()[leaf].start <= before.index.leaf_spans()[leaf].start
    }
}

// A split moves the later half of a leaf, so the first leaf stays first.
pub const first_leaf = 0

pub fn WindowTree.new<L: Layout>(layout: L) -> WindowTree<L> {
  claim result.is_valid() and result.layout == layout and result.windows == []
  claim result.is_guess_for(first_leaf, 0)
  claim never panics

  WindowTree<L> { layout, leaves: [Leaf<L> {}], index: LeafIndex.new<L>() }
}

// Finds the leaf for each timer's deadline.
pub inline fn WindowTree.find_leaves(self, timers: [L.Packed], edit found: [Size]) {
  require found.size == timers.size
  proved require @is_valid()
  claim every i in 0..timers.size { @is_guess_for(found[i], @layout.unpack(timers[i]).deadline) }
  claim never panics

  @index.find_leaves(@layout, timers, edit found)
}

pub inline fn WindowTree.prefetch(self, leaf: Size) { @leaves.prefetch(leaf) }

// Finds the earliest window that ends at `time` or later, or else the place after the last window.
//
// `guess` is `first_leaf`, or a leaf that `find_leaves` gave for this time, however long ago.
// Fences only move earlier, so every window before that leaf still ends too soon.
pub inline fn WindowTree.first_reaching(self, time: u64, guess: Size) -> Place {
  proved require @is_valid() and @is_guess_for(guess, time) and time <= @layout.max_deadline()
  claim @is_place_for(result, time) and @is_first_reaching(@group_at(result), time)
  claim never panics

  slot = @leaves[guess].slot_for(@layout, time)
  if slot < @leaves[guess].size { return Place { leaf: guess, slot } }

  leaf = @index.leaf_for(time)
  Place { leaf, slot: @leaves[leaf].slot_for(@layout, time) }
}

pub inline fn WindowTree.window_at(self, place: Place) -> Timer? {
  proved require @is_valid() and place.leaf < @leaves.size
  claim (result is none) == (@group_at(place) is none)
  claim if result is some(window) and @group_at(place) is some(group) {
    holds(@layout, window) and @windows.get(group) == window.window()
  }

  claim never panics

  leaf = @leaves[place.leaf]
  if place.slot < leaf.size { @layout.unpack(leaf.windows[place.slot]) } else { none }
}

// Replaces a window with a part of itself, which keeps the order. Returns its group.
pub inline fn WindowTree.shrink(edit self, place: Place, part: Timer) -> Size {
  proved require @is_valid() and holds(@layout, part)
  proved require @group_at(place) is some(group)
    and @windows.get(group) is some(window)
    and window.contains(part.window())
  claim @is_valid() and @keeps_guesses(old self)
  claim (old self).group_at(place) == result and result < @windows.size == (old @windows).size
  claim @windows == (old @windows).with_item_at(result, part.window())
  claim never panics

  edit leaf = @leaves[place.leaf]
  end = @layout.unpack(leaf.windows[place.slot]).latest()
  leaf.windows[place.slot] = @layout.pack(part)
  group = L.unpack_index(leaf.groups[place.slot])
  @windows = proof_only(@windows.with_item_at(group, part.window()))
  if (place.slot == leaf.size - 1) & (part.latest() < end) {
    @index.move_fence(end, part.latest(), proof_only(place.leaf))
  }

  group
}

// Adds a window that overlaps no other, at the place that `first_reaching` gave for its start.
// Returns its group. Only the last leaf can get a new last window, so no fence changes.
pub inline fn WindowTree.insert(edit self, place: Place, window: Timer) -> Size {
  proved require @is_valid() and holds(@layout, window) and @windows.size < L.max_index
  proved require @is_place_for(place, window.deadline)
  proved require every group in 0..@windows.size { not @windows[group].overlaps(window.window()) }
  claim @is_valid() and @keeps_guesses(old self)
  claim result == (old @windows).size and @windows == old @windows + [window.window()]
  claim never panics

  group = @group_count
  @group_count += 1
  @windows = proof_only(@windows + [window.window()])
  @places = proof_only(
    @places.map(other => other.after_insert(place))
      + [Position { leaf: place.leaf, slot: place.slot }]
  )

  edit leaf = @leaves[place.leaf]
  leaf.insert(@layout, place.slot, window, group)
  prove @leaves[place.leaf].fills(@layout, @index.leaf_spans()[place.leaf])
  if leaf.size == leaf_width - 1 { @split_leaf(place.leaf) }
  group
}

// Removes the window at the place.
pub inline fn WindowTree.remove(edit self, place: Place) {
  proved require @is_valid() and @group_at(place) is not none
  claim @is_valid() and @keeps_guesses(old self)
  claim (old self).group_at(place) is some(group)
    and 0 <= group < (old @windows).size
    and @windows == (old @windows).with_item_at(group, no_times())
  claim never panics

  edit leaf = @leaves[place.leaf]
  end = @layout.unpack(leaf.windows[place.slot]).latest()
  @windows = proof_only(@windows.with_item_at(leaf.group(place.slot), no_times()))
  @places = proof_only(@places.map(other => other.after_remove(place)))
  leaf.remove(@layout, place.slot)
  prove @has_each_group_once() and @has_room()
  if leaf.size == 0 {
    @index.remove_leaf(end, proof_only(place.leaf))
  } else if place.slot == leaf.size {
    last = @layout.unpack(leaf.windows[place.slot - 1])
    @index.move_fence(end, last.latest(), proof_only(place.leaf))
  }

  prove @leaves[place.leaf].fills(@layout, @index.leaf_spans()[place.leaf])
  prove @is_in_order()
}

// The end of each group's window, unless it was removed.
pub inline fn WindowTree.ends(self) -> List<u64> {
  proved require @is_valid()
  claim result.size == @windows.size and every group in 0..result.size {
    @windows[group].is_empty() or result[group] == @windows[group].end
  }

  claim never panics

  var ends = List.filled(@group_count, u64(0))
  for at, leaf in @leaves {
    for slot in 0..Int(leaf.size) {
      invariant ends.size == @group_count and every group in 0..ends.size {
        if @places[group].leaf < at or (@places[group].leaf == at and @places[group].slot < slot) {
          @windows[group].is_empty() or ends[group] == @windows[group].end
        }
      }

      ends[L.unpack_index(leaf.groups[slot])] = @layout.unpack(leaf.windows[slot]).latest()
    }
  }

  ends
}

fn WindowTree.split_leaf(edit self, at: Size) {
  proved require @is_in_order() and @has_each_group_once() and at < @leaves.size <= @group_count
  proved require every leaf in 0..@leaves.size {
    (@leaves[leaf].size == leaf_width - 1) == (leaf == at)
  }

  claim @is_valid() and @keeps_guesses(old self) and @windows == old @windows
  claim never panics

  half = leaf_width / 2
  edit leaf = @leaves[at]
  var later = Leaf<L> { size: u32(half - 1) }
  later.windows[..half - 1].copy_from(leaf.windows[half..leaf_width - 1])
  later.groups[..half - 1].copy_from(leaf.groups[half..])
  leaf.windows[half..].fill(L.padding())
  leaf.size = u32(half)

  split = Split { fence: @layout.unpack(leaf.windows[half - 1]).latest(), node: @leaves.size }
  @leaves.push(later)
  @places = proof_only(@places.map(place => place.after_split(at, split.node)))
  @index.add_leaf(split, proof_only(at))
}

inline fn Leaf.insert(edit self, layout: L, at: Size, window: Timer, group: Size) {
  proved require at <= @size < leaf_width - 1 and holds(layout, window) and group <= L.max_index
  claim @size == old @size + 1
  claim @window(layout, at) == window.window() and @group(at) == group
  claim every slot in 0..leaf_width {
    was = if at < slot < @size { slot - 1 } else { slot }
    slot == at
      or (@window(layout, slot) == (old self).window(layout, was)
        and @group(slot) == (old self).group(was))
  }

  claim never panics

  insert_at(edit @windows, @size, at, layout.pack(window))
  insert_at(edit @groups, @size, at, L.pack_index(group))
  @size += 1
}

inline fn Leaf.remove(edit self, layout: L, at: Size) {
  proved require at < @size and @is_sorted(layout)
  claim @size == old @size - 1 and @is_sorted(layout)
  claim every slot in 0..@size {
    was = if slot < at { slot } else { slot + 1 }
    @window(layout, slot) == (old self).window(layout, was)
      and @group(slot) == (old self).group(was)
  }

  claim never panics

  remove_at(edit @windows, @size, at, L.padding())
  remove_at(edit @groups, @size, at, L.pack_index(0))
  @size -= 1
}

// Counts the windows that end before `time`. It doesn't stop early, since that would be hard to
// predict.
inline fn Leaf.slot_for(self, layout: L, time: u64) -> Size {
  proved require @is_sorted(layout) and time <= layout.max_deadline()
  claim @is_slot_for(layout, time, result)
  claim never panics

  // Two loops of 16 compile to fewer vector instructions than one of 32.
  half = leaf_width / 2
  var low = 0, high = 0
  for slot in 0..half {
    invariant @counts_early(layout, time, slot, low)

    low += Int(layout.unpack(@windows[slot]).latest() < time)
  }

  for slot in half..leaf_width {
    invariant high >= 0 and @counts_early(layout, time, slot, low + high)

    high += Int(layout.unpack(@windows[slot]).latest() < time)
  }

  low + high
}
