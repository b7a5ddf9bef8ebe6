// Terms and lemmas about lists, for the other proofs.

// A list with one item replaced, or the same list if it has no such item.
pub spec fn updated<T: Exact>(items: [T], at: Int, item: T) -> [T] {
  if 0 <= at < items.size { items.with_item_at(at, item) } else { items }
}

// A list of numbers, with `change` added to one of them.
pub spec fn added(numbers: [Int], at: Int, change: Int) -> [Int] {
  updated(numbers, at, (numbers.get(at) else 0) + change)
}

// A list with one less of an item, if it has any.
pub spec fn without_one(items: [u32], item: u32) -> [u32] {
  opaque

  claim every other: u32 {
    result.count_of(other) == items.count_of(other) - Int(other == item and items.has(item))
  }

  claim every other in result { items.has(other) }

  if items.find(item) is some(at) { items.without(at) } else { items }
}

// A list with one less of an item for each time that it's in `taken`.
pub spec fn without_each(items: [u32], taken: [u32]) -> [u32] {
  claim every item: u32 {
    result.count_of(item) == max(items.count_of(item) - taken.count_of(item), 0)
  }

  last = taken.last() else return items
  without_one(without_each(items, taken[..taken.size - 1]), last)
}

pub spec fn is_distinct(items: [u32]) -> Bool {
  every later in 0..items.size {
    every at in 0..later { items[at] != items[later] }
  }
}
