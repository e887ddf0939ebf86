// Zip, which pairs the items of two streams by their positions.
//
// Each side is asked for what it lacks to make the wanted number of pairs. So a fast side is never
// further ahead of a slow one than the largest pull, or than `max_unpaired`.
import ../budget { Budget }
import ../cargo { Either, Link, call_left, call_right }
import ../demand { Emit, End, Items, Status, Stream }
import ../input { Input }

const max_unpaired = 1024

pub type Zipped<A: Stream, B: Stream> {
  left: Input<A>,
  right: Input<B>,
  unpaired: Unpaired<A.Item, B.Item>,
}

// The items that are waiting for the other side's. Only one side ever has any. The claim isn't on
// Zipped, since a pull's closures change these while a side is being edited.
type Unpaired<L: Owned, R: Owned> { left: Deque<L> = Deque(), right: Deque<R> = Deque() }
  claim @left.is_empty() or @right.is_empty()

pub fn Zipped.new(take left: A, take right: B) -> Zipped<A, B> {
  Zipped { left: Input.new(left), right: Input.new(right), unpaired: Unpaired {} }
}

pub Zipped<A: Stream, B: Stream> is Items, Stream {
  Item = (A.Item, B.Item)
  Cargo = Either<A.Cargo, B.Cargo>

  fn pull(
    edit self,
    wanted: Size,
    edit budget: Budget,
    emit: Emit<(A.Item, B.Item)>,
    link: Link<Either<A.Cargo, B.Cargo>>,
  ) -> Status {
    pairs = min(wanted, max_unpaired)
    left_lacks = max(pairs - @unpaired.left.size, 0)
    right_lacks = max(pairs - @unpaired.right.size, 0)
    held = @unpaired.size()
    var has_paired = false
    left = @left.pull(
      left_lacks,
      edit budget,
      item => {
        pair = take @unpaired.add_left(item) else return
        has_paired = true
        emit(pair)
      },
      (call, edit cargo) => call_left(link, call, edit cargo),
    )

    right = @right.pull(
      right_lacks,
      edit budget,
      item => {
        pair = take @unpaired.add_right(item) else return
        has_paired = true
        emit(pair)
      },
      (call, edit cargo) => call_right(link, call, edit cargo),
    )

    budget.spend(max(@unpaired.size() - held, 0))
    if @end() is some(end) { return :ended(end) }
    if has_paired or left is :ready or right is :ready { :ready } else { :waiting }
  }

  inline fn has_spare(self) -> Bool {
    @unpaired.is_empty() and @left.has_spare() and @right.has_spare()
  }

  inline fn take_spare(edit self) -> (A.Item, B.Item) { (@left.take_spare(), @right.take_spare()) }

  fn cancel(edit self, link: Link<Either<A.Cargo, B.Cargo>>) {
    @left.cancel((call, edit cargo) => call_left(link, call, edit cargo))
    @right.cancel((call, edit cargo) => call_right(link, call, edit cargo))
  }
}

// Either side's end is the zip's, once all of that side's items have been paired. If both have
// come, a failure isn't hidden by a completion.
fn Zipped.end(self) -> End? {
  left = if @unpaired.left.is_empty() { @left.end } else { none }
  right = if @unpaired.right.is_empty() { @right.end } else { none }
  if left is some(:failed(_)) or right is none { left } else { right }
}

// What proofs/zipping.stet needs to see.
pub spec fn Zipped.left_side(self) -> A { @left.stream }
pub spec fn Zipped.right_side(self) -> B { @right.stream }
pub spec fn Zipped.left_unpaired(self) -> Int { @unpaired.left.size }
pub spec fn Zipped.right_unpaired(self) -> Int { @unpaired.right.size }

inline fn Unpaired.size(self) -> Int { @left.size + @right.size }

inline fn Unpaired.is_empty(self) -> Bool { @left.is_empty() and @right.is_empty() }

// Pairs the item with the oldest from the other side, or else keeps it.
inline fn Unpaired.add_left(edit self, take item: L) -> (L, R)? {
  if take @right.pop_front() is some(other) { return (item, other) }
  @left.push_back(item)
  none
}

inline fn Unpaired.add_right(edit self, take item: R) -> (L, R)? {
  if take @left.pop_front() is some(other) { return (other, item) }
  @right.push_back(item)
  none
}
