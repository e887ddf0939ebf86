// The buffer that items wait in.

// Items that are put in all at once, and taken out one by one. They're kept in reverse, since
// popping a List is much cheaper than popping a Deque.
internal type Backlog<T: Owned> { reversed: List<T> }

internal fn Backlog.of(take items: List<T>) -> Backlog<T> {
  items.reverse()
  Backlog { reversed: items }
}

internal inline fn Backlog.size(self) -> Size { @reversed.size }

internal inline fn Backlog.is_empty(self) -> Bool { @reversed.is_empty() }

// Gives up the memory of an empty backlog, so that it can be filled again.
internal inline fn Backlog.take_room(edit self) -> List<T> {
  require @is_empty()

  @reversed.take()
}

// Removes the oldest item of a backlog that's known to have one.
internal inline fn Backlog.pop(edit self) -> T {
  @reversed.pop() else panic("the size was checked")
}

// Passes on up to `wanted` of the oldest items, and returns how many that was.
internal inline fn Backlog.pass_on(edit self, wanted: Size, emit: fn(take T)) -> Size {
  count = min(wanted, @reversed.size)
  for _ in 0..count { emit(@pop()) }
  count
}

// Moves the items of `from` behind those of `to`. Unlike `append`, it leaves `from` its memory.
internal inline fn move_all<T: Owned>(edit from: List<T>, edit to: List<T>) {
  claim identical(to, old to + old from) and from.is_empty()

  from.reverse()
  while take from.pop() is some(item) { to.push(item) }
}
