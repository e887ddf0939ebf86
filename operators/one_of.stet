// A stream whose type is chosen while the program runs.
import ../budget { Budget }
import ../cargo { Either, Link, call_left, call_right }
import ../demand { Emit, Items, Status, Stream }

pub type OneOf<A: Stream, B: Stream + Items of A.Item> = left(A) | right(B)

pub OneOf<A: Stream, B: Stream + Items of A.Item> is Items, Stream {
  Item = A.Item
  Cargo = Either<A.Cargo, B.Cargo>

  fn pull(
    edit self,
    wanted: Size,
    edit budget: Budget,
    emit: Emit<A.Item>,
    link: Link<Either<A.Cargo, B.Cargo>>,
  ) -> Status {
    match edit self {
      :left(a) =>
        a.pull(wanted, edit budget, emit, (call, edit cargo) => call_left(link, call, edit cargo))
      :right(b) =>
        b.pull(wanted, edit budget, emit, (call, edit cargo) => call_right(link, call, edit cargo))
    }
  }

  fn cancel(edit self, link: Link<Either<A.Cargo, B.Cargo>>) {
    match edit self {
      :left(a) => a.cancel((call, edit cargo) => call_left(link, call, edit cargo))
      :right(b) => b.cancel((call, edit cargo) => call_right(link, call, edit cargo))
    }
  }
}
