// Switch-to-latest: each item of an outer stream becomes an inner stream, which replaces the last.
//
// The switch has no buffer of inner items. They stay in their own stream until they're requested,
// so they're dropped with it.
import ../budget { Budget }
import ../cargo { Either, Link, call_left, call_right }
import ../demand { Emit, Items, Status, Stream, max_steps }
import ../input { Input }

// The outer stream is asked for this many items at a time, of which only the last is kept.
const outer_batch = 256

pub type Switched<S: Stream, Inner: Stream> {
  outer: Input<S>,
  expand: fn(S.Item) -> Inner,
  current: Input<Inner>? = none,
}

// The last of the outer items that a pull has examined.
type Latest<T: Owned> { item: T? = none, examined: Size = 0 }
  claim (@item is none) == (@examined == 0)

pub fn Switched.new(take outer: S, take expand: fn(S.Item) -> Inner) -> Switched<S, Inner> {
  Switched { outer: Input.new(outer), expand }
}

pub Switched<S: Stream, Inner: Stream> is Items, Stream {
  Item = Inner.Item
  Cargo = Either<S.Cargo, Inner.Cargo>

  // The outer stream is read first, whatever is wanted, so that nothing stale is passed on.
  fn pull(
    edit self,
    wanted: Size,
    edit budget: Budget,
    emit: Emit<Inner.Item>,
    link: Link<Either<S.Cargo, Inner.Cargo>>,
  ) -> Status {
    (latest, outer) =
      @read_outer(edit budget, (call, edit cargo) => call_left(link, call, edit cargo))
    if outer is :ended(:failed(_)) { return outer }
    if latest is some(item) {
      @cancel_current((call, edit cargo) => call_right(link, call, edit cargo))
      @current = Input.new(@expand(item))
    }

    edit current = @current else return outer
    match current.pull(
      wanted,
      edit budget,
      emit,
      (call, edit cargo) => call_right(link, call, edit cargo),
    ) {
      :ended(:failed(fault)) => :ended(:failed(fault))
      :ended(:complete) => outer
      :ready => :ready
      :waiting => if outer is :ready { :ready } else { :waiting }
    }
  }

  fn cancel(edit self, link: Link<Either<S.Cargo, Inner.Cargo>>) {
    @outer.cancel((call, edit cargo) => call_left(link, call, edit cargo))
    @cancel_current((call, edit cargo) => call_right(link, call, edit cargo))
  }
}

// Returns the last of the outer items that are ready, and the outer stream's status. The others
// would be replaced before they could pass anything on, so they're never expanded.
fn Switched.read_outer(edit self, edit budget: Budget, link: Link<S.Cargo>) -> (S.Item?, Status) {
  var latest = Latest<S.Item> {}
  loop {
    before = latest.examined
    status = @outer.pull(outer_batch, edit budget, item => latest.add(item), link)
    budget.spend(latest.examined - before)
    is_done = latest.examined >= max_steps or budget.is_spent()
    if status is not :ready or latest.examined == before or is_done {
      return (take latest.item, status)
    }
  }
}

inline fn Latest.add(edit self, take item: T) {
  @item = item
  @examined += 1
}

fn Switched.cancel_current(edit self, link: Link<Inner.Cargo>) {
  if edit @current is some(current) { current.cancel(link) }
}

// What proofs/switching.stet needs to see.
pub spec fn Switched.outer_stream(self) -> S { @outer.stream }
pub spec fn Switched.has_outer_failed(self) -> Bool { @outer.end is some(:failed(_)) }
pub spec fn Switched.expansion_of(self, item: S.Item) -> Inner { @expand(item) }
pub spec fn Switched.inner_stream(self) -> Inner? { @current?.stream }
