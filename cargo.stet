// What passes between threads.
//
// One hub carries the traffic of every crossing in a graph, and those have different types of item.
// So each stream names a cargo type, which is a variant of everything that can cross inside it. A
// call to the hub is wrapped in those variants on its way out, and unwrapped on its way back.
import tasks { Notify }
import ./calls { Call, Reply }
import ./demand { Stream }
import ./layout { Address }

// How a stream calls its reader, and through that the hub.
internal type Link<C> = nonblocking fn(take Call, edit C?) -> Reply

pub trait Cargo: Owned {
  // Moves the items of `later` behind this one's. Both are batches from the same lane.
  absorb(edit self, edit later: Self) uses nothing

  // Does the job that this cargo holds, which is to be the producer of `lane`.
  concurrent produce(edit self, lane: Address, wake: Notify, link: Link<Self>)

  // Reads the clock, if the graph has a timer. The type decides, so that an app whose graphs have
  // none doesn't reach Clock, needn't grant it, and pays nothing for alarms.
  internal concurrent nonblocking now() -> MonotonicTime? { none }

  // Whether `now` would give a time.
  internal has_timer() -> Bool uses nothing { false }

  // The most crossings that an item may pass through, one after another.
  internal depth() -> Int uses nothing { 0 }
}

// The cargo of a stream that has no crossings. It's never sent.
pub type NoCargo {}

pub NoCargo is Cargo {
  fn absorb(edit self, edit _later: NoCargo) {}
  fn produce(edit self, _lane: Address, _wake: Notify, _link: Link<NoCargo>) {}
}

// Makes a call for an inner stream, through the link of the stream around it.
internal inline fn relay<Inner: Owned, Outer: Owned>(
  link: Link<Outer>,
  take call: Call,
  edit cargo: Inner?,
  wrap: fn(take Inner) -> Outer,
  unwrap: fn(take Outer) -> Inner,
) -> Reply {
  var wrapped: Outer? = none
  if take cargo.take() is some(inner) { wrapped = wrap(inner) }
  reply = link(call, edit wrapped)
  if take wrapped is some(outer) { cargo = unwrap(outer) }
  reply
}

// The cargo of a whole graph, whose type picks its hub. Streams of different types can have the
// same cargo, and without this they'd share a hub, so that stopping one would stop the other.
pub type GraphCargo<S: Stream> { inner: S.Cargo }

pub GraphCargo<S: Stream> is Cargo {
  fn absorb(edit self, edit later: GraphCargo<S>) { @inner.absorb(edit later.inner) }

  fn produce(edit self, lane: Address, wake: Notify, link: Link<GraphCargo<S>>) {
    @inner.produce(lane, wake, (call, edit cargo) => call_graph<S>(link, call, edit cargo))
  }

  inline fn now() -> MonotonicTime? { S.Cargo.now() }
  inline fn has_timer() -> Bool { S.Cargo.has_timer() }
  inline fn depth() -> Int { S.Cargo.depth() }
}

internal inline fn call_graph<S: Stream>(
  link: Link<GraphCargo<S>>,
  take call: Call,
  edit cargo: S.Cargo?,
) -> Reply {
  relay(link, call, edit cargo, inner => GraphCargo { inner }, graph => take graph.inner)
}

// The cargo of a stream that has inputs of two types.
pub type Either<A: Cargo, B: Cargo> = left(A) | right(B)

pub Either<A: Cargo, B: Cargo> is Cargo {
  fn absorb(edit self, edit later: Either<A, B>) {
    if edit self is :left(to) and edit later is :left(from) {
      to.absorb(edit from)
    } else if edit self is :right(to) and edit later is :right(from) {
      to.absorb(edit from)
    } else {
      panic("a lane's batches all have the same type")
    }
  }

  fn produce(edit self, lane: Address, wake: Notify, link: Link<Either<A, B>>) {
    match edit self {
      :left(job) => job.produce(lane, wake, (call, edit cargo) => call_left(link, call, edit cargo))
      :right(job) =>
        job.produce(lane, wake, (call, edit cargo) => call_right(link, call, edit cargo))
    }
  }

  inline fn now() -> MonotonicTime? { A.now() else B.now() }
  inline fn has_timer() -> Bool { A.has_timer() or B.has_timer() }
  inline fn depth() -> Int { max(A.depth(), B.depth()) }
}

internal inline fn call_left<A: Cargo, B: Cargo>(
  link: Link<Either<A, B>>,
  take call: Call,
  edit cargo: A?,
) -> Reply {
  relay(
    link,
    call,
    edit cargo,
    inner => :left(inner),
    either => {
      :left(inner) = take either else panic("a lane's cargo keeps its type")
      inner
    },
  )
}

internal inline fn call_right<A: Cargo, B: Cargo>(
  link: Link<Either<A, B>>,
  take call: Call,
  edit cargo: B?,
) -> Reply {
  relay(
    link,
    call,
    edit cargo,
    inner => :right(inner),
    either => {
      :right(inner) = take either else panic("a lane's cargo keeps its type")
      inner
    },
  )
}
