// Zip, which pairs the items of two streams by their positions.
//
// Each side is asked for what it lacks to make the wanted number of pairs. So a fast side is never
// further ahead of a slow one than the largest pull.
import ../buffers
import ../cargo { Either, Link, call_left, call_right }
import ../demand { End, Items, Status, Stream }
import ../input { Input }

// Between pulls, only one side has items that are unpaired.
pub type Zipped<A: Stream, B: Stream> { left: Side<A>, right: Side<B> }
  claim @left.unpaired.is_empty() or @right.unpaired.is_empty()

type Side<S: Stream> { input: Input<S>, unpaired: Deque<S.Item> = Deque() }

pub fn Zipped.new(take left: A, take right: B) -> Zipped<A, B> {
  Zipped { left: Side { input: Input.new(left) }, right: Side { input: Input.new(right) } }
}

pub Zipped<A: Stream, B: Stream> is Items, Stream {
  Item = (A.Item, B.Item)
  Cargo = Either<A.Cargo, B.Cargo>

  fn pull(
    edit self,
    wanted: Size,
    edit out: Deque<(A.Item, B.Item)>,
    link: Link<Either<A.Cargo, B.Cargo>>,
  ) -> Status {
    left = @left.fill(wanted, (call, edit cargo) => call_left(link, call, edit cargo))
    right = @right.fill(wanted, (call, edit cargo) => call_right(link, call, edit cargo))
    pairs = min(@left.unpaired.size, @right.unpaired.size)
    spec (lefts, rights) = (@left.unpaired.size, @right.unpaired.size)
    for paired in 0..pairs {
      invariant @left.unpaired.size == lefts - paired and @right.unpaired.size == rights - paired

      out.push_back((buffers.pop(edit @left.unpaired), buffers.pop(edit @right.unpaired)))
    }

    if joint_end(@left.end(), @right.end()) is some(end) { return :ended(end) }
    if pairs > 0 or left is :ready or right is :ready { :ready } else { :waiting }
  }

  fn cancel(edit self, link: Link<Either<A.Cargo, B.Cargo>>) {
    @left.input.cancel((call, edit cargo) => call_left(link, call, edit cargo))
    @right.input.cancel((call, edit cargo) => call_right(link, call, edit cargo))
  }
}

fn Side.fill(edit self, wanted: Size, link: Link<S.Cargo>) -> Status {
  claim @unpaired.size <= max(old @unpaired.size, wanted)

  @input.pull(max(wanted - @unpaired.size, 0), edit @unpaired, link)
}

// A side's end counts once all of its items have been paired.
fn Side.end(self) -> End? {
  if @unpaired.is_empty() { @input.end } else { none }
}

// Either side's end is the zip's. If both have come, a failure isn't hidden by a completion.
fn joint_end(left: End?, right: End?) -> End? {
  if left is some(:failed(_)) or right is none { left } else { right }
}
