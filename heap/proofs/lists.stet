// Terms and lemmas about lists, for the other proofs.

// A list with one item replaced, or the same list if it has no such item.
pub spec fn updated<T: Exact>(items: [T], at: Int, item: T) -> [T] {
  if 0 <= at < items.size { items.with_item_at(at, item) } else { items }
}
