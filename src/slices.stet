// What the tree's leaves and branches both do to their arrays.

// Inserts an item among the first `used` of `items`.
pub inline fn insert_at<T: Plain>(edit items: [T], used: Size, at: Size, item: T) {
  items.copy_items(at, at + 1, used - at)
  items[at] = item
}
