// Streams whose items are already at hand.
import ../budget { Budget }
import ../buffers { Backlog }
import ../cargo { Link, NoCargo }
import ../demand { Emit, End, Failure, Items, Status, Stream }
import ../faults { failed_with }

pub type Range { next: Int, end: Int }

pub fn Range.new(start: Int, end: Int) -> Range { Range { next: start, end } }

pub Range is Items, Stream {
  Item = Int
  Cargo = NoCargo

  fn pull(
    edit self,
    wanted: Size,
    edit _budget: Budget,
    emit: Emit<Int>,
    _link: Link<NoCargo>,
  ) -> Status {
    stop = if @next.checked_add(wanted) is some(sum) { min(sum, @end) } else { @end }
    for number in @next..stop { emit(number) }
    @next = max(@next, stop)
    if @next >= @end { :ended(:complete) } else { ready_unless_idle(wanted) }
  }
}

pub type Listed<T: Owned> { items: Backlog<T>, end: End }

pub fn Listed.new(take items: List<T>, take failure: Failure?) -> Listed<T> {
  end: End = if take failure is some(cause) { failed_with(cause) } else { :complete }
  Listed { items: Backlog.of(items), end }
}

pub Listed<T: Owned> is Items, Stream {
  Item = T
  Cargo = NoCargo

  fn pull(
    edit self,
    wanted: Size,
    edit _budget: Budget,
    emit: Emit<T>,
    _link: Link<NoCargo>,
  ) -> Status {
    _ = @items.pass_on(wanted, emit)
    if @items.is_empty() { :ended(@end) } else { ready_unless_idle(wanted) }
  }
}

// The status of a stream that has more items, and only needs to be asked for them.
fn ready_unless_idle(wanted: Size) -> Status {
  if wanted > 0 { :ready } else { :waiting }
}
