// What the tree's leaves and branches both do to their arrays.

// Inserts an item among the first `used` of `items`.
pub inline fn insert_at<T: Plain>(edit items: [T], used: Size, at: Size, item: T) {
  proved require at <= used < items.size
  claim every i in 0..items.size {
    identical(
      items[i],
      if i == at { item } else if at < i <= used { (old items)[i - 1] } else { (old items)[i] },
    )
  }

  claim never panics

  items.copy_items(at, at + 1, used - at)
  items[at] = item
}

// Removes one of the first `used` of `items`, and puts `filler` in the slot that this frees.
pub inline fn remove_at<T: Plain>(edit items: [T], used: Size, at: Size, filler: T) {
  proved require at < used <= items.size
  claim every i in 0..items.size {
    identical(
      items[i],
      if i == used - 1 {
        filler
      } else if at <= i < used {
        (old items)[i + 1]
      } else {
        (old items)[i]
      },
    )
  }

  claim never panics

  items.copy_items(at + 1, at, used - at - 1)
  items[used - 1] = filler
}
