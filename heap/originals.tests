test "a slot is an original from when it's added until it's removed" {
  removed = each(0, page_size - 1, page_size, 2 * page_size + 5)
  delay = each(0, 1, 2 * page_size)
  size = each(5 * page_size, 5 * page_size + 1)

  var originals = Originals()
  for index in 0..size {
    originals.add(u32(index))
    if index == removed + delay { originals.remove(u32(removed)) }
  }

  for index in 0..7 * page_size {
    expect originals.has(u32(index)) == (index < size and index != removed)
  }
}
