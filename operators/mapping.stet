// The operators that look at one item at a time.
//
// Each has a scratch buffer, which is empty between pulls and never holds more than was requested.
import ../cargo { Link }
import ../demand { Items, Status, Stream, max_steps }

pub type Mapped<S: Stream, U: Owned> {
  upstream: S,
  convert: fn(S.Item) -> U,
  scratch: Deque<S.Item> = Deque(),
}
  claim @scratch.is_empty()

pub fn Mapped.new(take upstream: S, take convert: fn(S.Item) -> U) -> Mapped<S, U> {
  Mapped { upstream, convert }
}

pub Mapped<S: Stream, U: Owned> is Items, Stream {
  Item = U
  Cargo = S.Cargo

  fn pull(edit self, wanted: Size, edit out: Deque<U>, link: Link<S.Cargo>) -> Status {
    status = @upstream.pull(wanted, edit @scratch, link)
    while @scratch.pop_front() is some(item) { out.push_back(@convert(item)) }
    status
  }

  fn cancel(edit self, link: Link<S.Cargo>) { @upstream.cancel(link) }
}

pub type Filtered<S: Stream> {
  upstream: S,
  keep: fn(S.Item) -> Bool,
  scratch: Deque<S.Item> = Deque(),
}
  claim @scratch.is_empty()

pub fn Filtered.new(take upstream: S, take keep: fn(S.Item) -> Bool) -> Filtered<S> {
  Filtered { upstream, keep }
}

pub Filtered<S: Stream> is Items, Stream {
  Item = S.Item
  Cargo = S.Cargo

  // Requests again to make up for the items that it drops.
  fn pull(edit self, wanted: Size, edit out: Deque<S.Item>, link: Link<S.Cargo>) -> Status {
    var missing = wanted, examined = 0
    loop {
      status = @upstream.pull(missing, edit @scratch, link)
      count = @scratch.size
      while take @scratch.pop_front() is some(item) {
        if @keep(item) {
          out.push_back(item)
          missing -= 1
        }
      }

      examined += count
      if status is not :ready or count == 0 or missing == 0 or examined >= max_steps {
        return status
      }
    }
  }

  fn cancel(edit self, link: Link<S.Cargo>) { @upstream.cancel(link) }
}
