// How a hub's stripes are shared out among its threads, and where each lane is kept.
import ./demand { Thread }

// Where a lane or a board is kept.
internal data Address { stripe: u32, at: u32 }

// The stripes are dealt out to the threads in turn, so a thread's number is that of its first.
internal data Layout { thread_count: Size, stripe_count: Size }

// More stripes than this would share locks.
const max_locks = 128

internal fn Layout.new(thread_count: Size) -> Layout {
  owners = max(thread_count, 1)
  Layout { thread_count, stripe_count: owners * max(max_locks / owners, 1) }
}

internal fn Layout.stripes_of(self, thread: Thread) -> List<Int> {
  List.filled_by(@stripe_count / @thread_count, round => round * @thread_count + thread)
}

// A thread's lanes begin at its second stripe, to leave its desk's lock free.
internal fn Layout.locate(self, thread: Thread, number: Size) -> Address {
  place = (number + 1) * @thread_count + thread
  Address { stripe: u32(place % @stripe_count), at: u32(place / @stripe_count) }
}

internal fn Layout.number_of(self, lane: Address) -> Size {
  (Int(lane.at) * @stripe_count + Int(lane.stripe)) / @thread_count - 1
}
