// Zip, which pairs the items of two streams by their positions.
//
// Each side is asked for what it lacks to make the wanted number of pairs. So a fast side is never
// further ahead of a slow one than the largest pull.
import ../cargo { Either, Link, call_left, call_right }
import ../demand { Emit, End, Items, Status, Stream }
import ../input { Input }

// Between pulls, only one side has items that are unpaired.
pub type Zipped<A: Stream, B: Stream> { left: Side<A>, right: Side<B> }
  tested claim @left.unpaired.is_empty() or @right.unpaired.is_empty()

type Side<S: Stream> { input: Input<S>, unpaired: Deque<S.Item> = Deque() }

pub fn Zipped.new(take left: A, take right: B) -> Zipped<A, B> {
  Zipped { left: Side { input: Input.new(left) }, right: Side { input: Input.new(right) } }
}

pub Zipped<A: Stream, B: Stream> is Items, Stream {
  Item = (A.Item, B.Item)
  Cargo = Either<A.Cargo, B.Cargo>

  fn pull(
    edit self,
    wanted: Size,
    emit: Emit<(A.Item, B.Item)>,
    link: Link<Either<A.Cargo, B.Cargo>>,
  ) -> Status {
    left_lacks = @left.lack(wanted)
    right_lacks = @right.lack(wanted)
    var has_paired = false
    left = @left.input.pull(
      left_lacks,
      item => {
        other = @right.unpaired.pop_front() else return @left.unpaired.push_back(item)
        has_paired = true
        emit((item, other))
      },
      (call, edit cargo) => call_left(link, call, edit cargo),
    )

    right = @right.input.pull(
      right_lacks,
      item => {
        other = @left.unpaired.pop_front() else return @right.unpaired.push_back(item)
        has_paired = true
        emit((other, item))
      },
      (call, edit cargo) => call_right(link, call, edit cargo),
    )

    if joint_end(@left.end(), @right.end()) is some(end) { return :ended(end) }
    if has_paired or left is :ready or right is :ready { :ready } else { :waiting }
  }

  inline fn has_spare(self) -> Bool { @left.has_spare() and @right.has_spare() }

  inline fn take_spare(edit self) -> (A.Item, B.Item) {
    (@left.input.take_spare(), @right.input.take_spare())
  }

  fn cancel(edit self, link: Link<Either<A.Cargo, B.Cargo>>) {
    @left.input.cancel((call, edit cargo) => call_left(link, call, edit cargo))
    @right.input.cancel((call, edit cargo) => call_right(link, call, edit cargo))
  }
}

inline fn Side.has_spare(self) -> Bool { @unpaired.is_empty() and @input.has_spare() }

// How many more items this side needs for that many pairs.
fn Side.lack(self, pairs: Size) -> Size { max(pairs - @unpaired.size, 0) }

// A side's end counts once all of its items have been paired.
fn Side.end(self) -> End? {
  if @unpaired.is_empty() { @input.end } else { none }
}

// Either side's end is the zip's. If both have come, a failure isn't hidden by a completion.
fn joint_end(left: End?, right: End?) -> End? {
  if left is some(:failed(_)) or right is none { left } else { right }
}
