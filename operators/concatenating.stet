// Ordered expansion: each item of an outer stream becomes an inner stream, and those are read one
// after another.
import ../budget { Budget }
import ../cargo { Either, Link, call_left, call_right }
import ../demand { Emit, Items, Status, Stream, max_steps }
import ../input { Input }
import ../timers { with_breaks }

// The outer stream is asked for this many items, each time that the last ones have been expanded.
const outer_batch = 32

// An inner stream may be pulled once when it's started early, and then isn't read until its turn.
const breaks_before_turn = 1

pub type Concatenated<S: Stream, Inner: Stream> {
  outer: Input<S>,
  expand: fn(S.Item) -> Inner,
  ahead: Size,
  unexpanded: Deque<S.Item> = Deque(),
  // Each batch is followed by a break in the reading of the outer stream.
  batches: Size = 0,
  // The inner stream that's being read, and up to `ahead` that have been started early.
  inners: Deque<Input<Inner>> = Deque(),
}

pub fn Concatenated.new(
  take outer: S,
  take expand: fn(S.Item) -> Inner,
  ahead: Size,
) -> Concatenated<S, Inner> {
  Concatenated { outer: Input.new(outer), expand, ahead }
}

pub Concatenated<S: Stream, Inner: Stream> is Items, Stream {
  Item = Inner.Item
  Cargo = Either<S.Cargo, Inner.Cargo>

  // What one inner stream leaves of the request is passed to the next.
  fn pull(
    edit self,
    wanted: Size,
    edit budget: Budget,
    emit: Emit<Inner.Item>,
    link: Link<Either<S.Cargo, Inner.Cargo>>,
  ) -> Status {
    var missing: Int = wanted
    for _ in 0..max_steps {
      outer = @expand_more(edit budget, emit, link)
      var inner: Status = :waiting
      if edit @inners.first() is some(current) {
        inner = current.pull(
          missing,
          edit budget,
          item => {
            missing -= 1
            emit(item)
          },
          (call, edit cargo) => with_breaks<Inner.Cargo>(
            call_right(link, call, edit cargo),
            breaks_before_turn,
          ),
        )
      } else if outer is :ended(_) {
        return outer
      }

      match inner {
        :ended(:complete) => _ = @inners.pop_front()
        :ended(:failed(_)) | :ready => return inner
        :waiting => return if missing < wanted or outer is :ready { :ready } else { :waiting }
      }

      budget.spend(1)
      if budget.is_spent() { break }
    }

    :ready
  }

  fn cancel(edit self, link: Link<Either<S.Cargo, Inner.Cargo>>) {
    @outer.cancel((call, edit cargo) => call_left(link, call, edit cargo))
    for at in 0..@inners.size {
      @inners[at].cancel((call, edit cargo) => call_right(link, call, edit cargo))
    }
  }
}

// Starts as many inner streams as there's room and budget for. If the outer stream has too few
// items for that, it returns that stream's status. It passes nothing to `emit`.
fn Concatenated.expand_more(
  edit self,
  edit budget: Budget,
  emit: Emit<Inner.Item>,
  link: Link<Either<S.Cargo, Inner.Cargo>>,
) -> Status {
  while @inners.size <= @ahead {
    if @unexpanded.is_empty() {
      batches = @batches
      status = @outer.pull(
        outer_batch,
        edit budget,
        item => @unexpanded.push_back(item),
        (call, edit cargo) => with_breaks<S.Cargo>(call_left(link, call, edit cargo), batches),
      )
      budget.spend(@unexpanded.size)
      if @unexpanded.is_empty() { return status }
      @batches += 1
    }

    item = @unexpanded.pop_front() else panic("it was just found to have an item")
    var inner = Input.new(@expand(item))

    // Its Input remembers an early end until its turn comes.
    if not @inners.is_empty() {
      _ = inner.pull(0, edit budget, emit, (call, edit cargo) => call_right(link, call, edit cargo))
    }

    @inners.push_back(inner)
    if budget.is_spent() and @inners.size <= @ahead { return :ready }
  }

  :waiting
}
