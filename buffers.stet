// Helpers for the buffers that items pass through.

// Moves the first `count` items of `from` to the back of `to`.
internal fn move_items<T: Owned>(edit from: Deque<T>, edit to: Deque<T>, count: Size) {
  require count <= from.size
  claim to.size == old to.size + count and from.size == old from.size - count

  if count > 0 and count == from.size and to.is_empty() { return swap(edit from, edit to) }

  to.reserve(count)
  for _ in 0..count { to.push_back(pop(edit from)) }
}

// Removes the first item of a buffer that's known to have one.
internal inline fn pop<T: Owned>(edit buffer: Deque<T>) -> T {
  claim buffer.size == old buffer.size - 1

  buffer.pop_front() else panic("the buffer's size was checked")
}
