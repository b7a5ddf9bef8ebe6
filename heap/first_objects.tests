test "a slot is listed from when it's added until it's removed" {
  removed = each(0, page_size - 1, page_size, 2 * page_size + 5)
  delay = each(0, 1, 2 * page_size)
  size = each(5 * page_size, 5 * page_size + 1)

  var first_objects = FirstObjects()
  for index in 0..size {
    first_objects.add(u32(index))
    if index == removed + delay { first_objects.remove(u32(removed)) }
  }

  for index in 0..7 * page_size {
    expect first_objects.has(u32(index)) == (index < size and index != removed)
  }
}

test "a table that has been cut can grow again" {
  kept = each(0, 1, 64, page_size - 1, page_size, page_size + 1, 2 * page_size)
  var first_objects = FirstObjects()
  for index in 0..3 * page_size { first_objects.add(u32(index)) }
  for index in kept..3 * page_size { first_objects.remove(u32(index)) }
  first_objects.cut_to(kept)
  for index in 0..4 * page_size { expect first_objects.has(u32(index)) == (index < kept) }

  for index in kept..5 * page_size {
    first_objects.add(u32(index))
    if index < 3 * page_size { first_objects.remove(u32(index)) }
  }

  for index in 0..6 * page_size {
    expect first_objects.has(u32(index)) == (index < kept or 3 * page_size <= index < 5 * page_size)
  }
}
