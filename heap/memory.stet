// Shortens a list, and gives back all the memory that it no longer needs.
pub fn cut_to<T>(edit items: List<T>, size: Size) {
  items.truncate(size)
  items.shrink_to_fit()
}
