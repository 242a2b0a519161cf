// A B-tree that finds the windows of groups of timers. Those windows never overlap, so their ends
// alone put them in order, and a node needs no note of the latest end below it.

const node_width = 16
const max_entries = node_width - 1
const middle = max_entries / 2

// Fills the unused part of `ends`. No time is above it, so a search can ignore the node's size.
const padding = u64.max_value()

type EntryCount = Int where 0 <= it <= max_entries

// Entry i is `ends[i]` with `groups[i]`. It comes after all of child i, and before child i + 1.
type Node {
  ends: [u64; node_width] = [padding; node_width],
  groups: [Size; max_entries] = [0; max_entries],
  children: [Size; node_width] = [0; node_width],
  size: EntryCount = 0,
}

// Every leaf is `height` levels below the root.
pub type WindowTree { nodes: List<Node>, root: Size, height: Size }

// Where a group is in the tree, until the next insertion.
pub type Entry { pub readonly group: Size, node: Size, slot: Size }

pub fn WindowTree.new() -> WindowTree { WindowTree { nodes: [Node {}], root: 0, height: 0 } }

// Finds the earliest window that ends at `time` or later.
pub inline fn WindowTree.first_reaching(self, time: u64) -> Entry? {
  var at = @root, found: (Size, Size)? = none
  for _ in 0..=@height {
    node = @nodes[at]
    slot = node.count_before(time)
    if slot < node.size { found = (at, slot) }
    at = node.children[slot]
  }

  (node, slot) = try found
  Entry { group: @nodes[node].groups[slot], node, slot }
}

// Records that a window has shrunk. It overlaps no other, so the order stays the same.
pub inline fn WindowTree.set_end(edit self, entry: Entry, end: u64) {
  @nodes[entry.node].ends[entry.slot] = end
}

// Adds a window that overlaps no other. Full nodes are split on the way down, so that there's
// always room for the entry that a split moves up.
pub simd fn WindowTree.insert(edit self, end: u64, group: Size) {
  if @nodes[@root].size == max_entries { @add_level() }

  var at = @root
  for _ in 0..@height {
    var slot = @nodes[at].count_before(end)
    if @nodes[@nodes[at].children[slot]].size == max_entries {
      @split_child(at, slot)
      if @nodes[at].ends[slot] < end { slot += 1 }
    }

    at = @nodes[at].children[slot]
  }

  edit leaf = @nodes[at]
  leaf.insert_entry(leaf.count_before(end), end, group)
}

// Puts a new root, with no entries, above the old one.
fn WindowTree.add_level(edit self) {
  var root = Node {}
  root.children[0] = @root
  @root = @nodes.size
  @nodes.push(root)
  @height += 1
}

// Moves a full child's middle entry up to its parent, and its later entries to a new node.
fn WindowTree.split_child(edit self, parent: Size, slot: Size) {
  edit child = @nodes[@nodes[parent].children[slot]]
  (end, group) = (child.ends[middle], child.groups[middle])
  var sibling = Node { size: middle }
  sibling.ends[..middle].copy_from(child.ends[middle + 1..max_entries])
  sibling.groups[..middle].copy_from(child.groups[middle + 1..])
  sibling.children[..middle + 1].copy_from(child.children[middle + 1..])
  child.ends[middle..].fill(padding)
  child.size = middle

  sibling_index = @nodes.size
  @nodes.push(sibling)
  edit above = @nodes[parent]
  above.children.copy_items(slot + 1, slot + 2, above.size - slot)
  above.children[slot + 1] = sibling_index
  above.insert_entry(slot, end, group)
}

// Counts the windows that end before `time`. It has no branch, since one would be hard to predict.
inline fn Node.count_before(self, time: u64) -> Size {
  var count = 0
  for slot in 0..node_width { count += Int(@ends[slot] < time) }
  count
}

inline fn Node.insert_entry(edit self, slot: Size, end: u64, group: Size) {
  require slot <= @size < max_entries

  @ends.copy_items(slot, slot + 1, @size - slot)
  @groups.copy_items(slot, slot + 1, @size - slot)
  @ends[slot] = end
  @groups[slot] = group
  @size += 1
}
