// A large tree mostly waits for memory. So leaves are looked up for a batch of timers at once, and
// each is prefetched some timers before its turn. That changes no timer's group.
//
// A caller loops over the batches, and then over each one's timers. A single loop that asked at
// every timer whether a batch was due made the tree about 1% slower on bursty loads.
import ./layout { Layout }
import ./window_tree { WindowTree, first_leaf }

pub const batch_size = 64
const lead = 8

// The leaves for a batch's timers, and for the first few of the next.
pub type ReadAhead { guesses: [Size; batch_size + lead] = [first_leaf; batch_size + lead] }

// It's as if the batch before the first had just been read.
pub fn ReadAhead.new() -> ReadAhead { ReadAhead {} }

// It has a good guess for each timer from `start` on, as far as the guesses go.
pub spec fn ReadAhead.is_at<L: Layout>(
  self,
  tree: WindowTree<L>,
  timers: [L.Packed],
  start: Int,
) -> Bool {
  every i in 0..batch_size + lead {
    if 0 <= start + i < timers.size {
      tree.is_guess_for(@guesses[i], tree.layout.unpack(timers[start + i]).deadline)
    }
  }
}

// Moves on to the batch that begins at `start`, and returns its timers.
pub inline fn ReadAhead.next_batch<L: Layout>(
  edit self,
  tree: WindowTree<L>,
  timers: [L.Packed],
  start: Size,
) -> [L.Packed] {
  from timers
  proved require tree.is_valid() and start <= timers.size
  proved require @is_at(tree, timers, start - batch_size)
  claim @is_at(tree, timers, start)
  claim never panics

  @guesses.copy_items(batch_size, 0, lead)
  rest = timers[start..]
  ahead = rest[min(lead, rest.size)..].first_items(batch_size)
  tree.find_leaves(ahead, edit @guesses[lead..lead + ahead.size])
  rest.first_items(batch_size)
}

// Returns the guess for the timer at this position in the batch, and prefetches a later one's leaf.
pub inline fn ReadAhead.leaf_for<L: Layout>(self, tree: WindowTree<L>, position: Size) -> Size {
  proved require position < batch_size

  tree.prefetch(@guesses[position + lead])
  @guesses[position]
}
