// Runs generated graphs for generated subscribers, in many orders of tasks, and compares what they
// receive with what plain lists say that they should.
import tasks
import ../budget { Budget }
import ../cargo { Either, Link, NoCargo, call_left, call_right }
import ../demand {
  Crossed, Emit, Failure, Fetched, Fetching, Items, Listed, OneOf, Sift, Signal, Status, Stream,
  Subscription, from_list, from_source, merge_all, range, retry,
}
import ../helpers {
  Received, Script, Step, broken, is_odd, left_of, open_boards, read_all, run, thread_count,
}
import ../hub { Hub }
import ../operators/crossing { Parcel }

type Small = Int where 1 <= it <= 4
type Count = Int where 0 <= it <= 6
type ThreadNumber = Int where 0 <= it <= 2

// A crossing has items to spare only if both of these are well above 1.
type Buffer = Int where 1 <= it <= 24
type Length = Int where 0 <= it <= 24

// Where a leaf of the graph runs. A source sleeps for that many seconds before each step.
type Place = here | crossed(ThreadNumber, Buffer) | source(ThreadNumber, Buffer, Count)

// A filter may answer in two more ways. It `stalls` by saying that it's ready with nothing to show,
// and `drains` its input until that's waiting, which it then says along with its items. A row of
// them `exhausts` the budget in every pull.
type Manner = plain | stalls | drains | exhausts
data Plan { count: Length, is_broken: Bool, place: Place, manner: Manner = :plain }
type Plans = List<Plan> where it.size <= 4

type Action = request(Length) | next | try_next | next_batch(Buffer) | sleep(Count)
type Actions = List<Action> where it.size <= 12

// What's between the graph and its subscriber. A merge stops pulling a stream that says it's
// waiting, so a graph that says so wrongly hangs there.
type Route = direct | remote | merged

// The subscriber takes its actions, perhaps lets the buffers fill, and then reads the rest a page
// at a time.
data Reader {
  actions: Actions,
  rests: Bool,
  page: Buffer,
  thread: ThreadNumber,
  buffer: Buffer,
  route: Route,
}

// A OneOf that also forwards the shortcuts of the stream inside it.
type Choice<A: Stream, B: Stream + Items of A.Item> { chosen: OneOf<A, B> }

Choice<A: Stream, B: Stream + Items of A.Item> is Items, Stream {
  Item = A.Item
  Cargo = Either<A.Cargo, B.Cargo>

  fn pull(
    edit self,
    wanted: Size,
    edit budget: Budget,
    emit: Emit<A.Item>,
    link: Link<Either<A.Cargo, B.Cargo>>,
  ) -> Status {
    @chosen.pull(wanted, edit budget, emit, link)
  }

  fn sift(
    edit self,
    wanted: Size,
    edit budget: Budget,
    sift: Sift<A.Item>,
    link: Link<Either<A.Cargo, B.Cargo>>,
  ) -> Status {
    match edit @chosen {
      :left(a) =>
        a.sift(wanted, edit budget, sift, (call, edit cargo) => call_left(link, call, edit cargo))
      :right(b) =>
        b.sift(wanted, edit budget, sift, (call, edit cargo) => call_right(link, call, edit cargo))
    }
  }

  fn has_spare(self) -> Bool {
    match @chosen {
      :left(a) => a.has_spare()
      :right(b) => b.has_spare()
    }
  }

  fn take_spare(edit self) -> A.Item {
    match edit @chosen {
      :left(a) => a.take_spare()
      :right(b) => b.take_spare()
    }
  }

  fn cancel(edit self, link: Link<Either<A.Cargo, B.Cargo>>) { @chosen.cancel(link) }
}

type Placed = Choice<Listed<Int>, Choice<Crossed<Listed<Int>>, Fetched<Script>>>

type LeafCargo = Either<NoCargo, Either<Parcel<Listed<Int>>, Parcel<Fetching<Script>>>>

// `stalls` counts those since its last item.
type Leaf { stream: Placed, manner: Manner, stalls: Int = 0 }

Leaf is Items, Stream {
  Item = Int
  Cargo = LeafCargo

  fn pull(
    edit self,
    wanted: Size,
    edit budget: Budget,
    emit: Emit<Int>,
    link: Link<LeafCargo>,
  ) -> Status {
    @sift(wanted, edit budget, item => {
      emit(item)
      none
    }, link)
  }

  fn sift(
    edit self,
    wanted: Size,
    edit budget: Budget,
    sift: Sift<Int>,
    link: Link<LeafCargo>,
  ) -> Status {
    if @manner is :exhausts { budget.spend(1_000_000) }
    if @manner is :stalls and wanted > 0 and @stalls < 2 {
      @stalls += 1
      return :ready
    }

    var missing = wanted
    loop {
      status = @stream.sift(missing, edit budget, item => {
        missing -= 1
        @stalls = 0
        sift(item)
      }, link)

      if @manner is not :drains or missing == 0 or status is not :ready { return status }
    }
  }

  fn has_spare(self) -> Bool { @manner is not :stalls and @stream.has_spare() }
  fn take_spare(edit self) -> Int { @stream.take_spare() }
  fn cancel(edit self, link: Link<LeafCargo>) { @stream.cancel(link) }
}

// Leaf 3's items are 300, 301 and so on.
fn items_of(id: Int, plan: Plan) -> List<Int> { List.filled_by(plan.count, i => id * 100 + i) }

fn failure_of(plan: Plan) -> Failure? {
  if plan.is_broken { broken } else { none }
}

fn leaf(id: Int, plan: Plan) -> Leaf { Leaf { stream: placed(id, plan), manner: plan.manner } }

fn placed(id: Int, plan: Plan) -> Placed {
  listed = from_list(items_of(id, plan), failure_of(plan))
  match plan.place {
    :here => Choice { chosen: :left(listed) }
    :crossed(thread, buffer) => Choice {
      chosen: :right(Choice { chosen: :left(listed.on_thread(thread, buffer)) }),
    }
    :source(thread, buffer, seconds) => {
      pause = Step.pause(Duration.from_seconds(seconds))
      var steps = Deque<Step>()
      for item in items_of(id, plan) {
        steps.push_back(pause)
        steps.push_back(:send(item))
      }

      steps.push_back(pause)
      if plan.is_broken { steps.push_back(:break_down) }
      Choice {
        chosen: :right(Choice { chosen: :right(from_source(Script { steps }, thread, buffer)) }),
      }
    }
  }
}

// The outer stream is always leaf 0, so its items are the numbers of the inner leaves.
fn inner_plan(id: Int, plans: [Plan]) -> Plan {
  plans.get(id) else Plan { count: 0, is_broken: false, place: :here }
}

fn inner_leaf(id: Int, plans: [Plan]) -> Leaf { leaf(id, inner_plan(id, plans)) }

// Expects each pull of a stream to pass on no more than it was asked for, and its shortcut to do
// what a pull of 1 would.
type Counted<S: Copy + Stream + Items of Equal> { stream: S }

Counted<S: Copy + Stream + Items of Equal> is Items, Stream {
  Item = S.Item
  Cargo = S.Cargo

  fn pull(
    edit self,
    wanted: Size,
    edit budget: Budget,
    emit: Emit<S.Item>,
    link: Link<S.Cargo>,
  ) -> Status {
    if @stream.has_spare() { expect_spare_to_match_pull(@stream) }
    var count = 0
    status = @stream.pull(wanted, edit budget, item => {
      count += 1
      emit(item)
    }, link)

    expect count <= wanted
    status
  }

  fn has_spare(self) -> Bool { @stream.has_spare() }

  fn take_spare(edit self) -> S.Item { @stream.take_spare() }

  fn cancel(edit self, link: Link<S.Cargo>) { @stream.cancel(link) }
}

fn counted<S: Copy + Stream + Items of Equal>(take stream: S) -> Counted<S> { Counted { stream } }

// The two leave the same item to come next, too.
fn expect_spare_to_match_pull<S: Copy + Stream + Items of Equal>(stream: S) {
  var spared = copy stream, pulled = copy stream, items = List<S.Item>(), budget = Budget.new()
  status = pulled.pull(
    1,
    edit budget,
    item => items.push(item),
    (_, edit _cargo) => panic("it needed the hub"),
  )
  expect items == [spared.take_spare()] and status is :ready
  expect next_spare(spared) == next_spare(pulled)
}

fn next_spare<S: Stream>(take stream: S) -> S.Item? {
  if stream.has_spare() { stream.take_spare() } else { none }
}

fn receive<S: Copy + Stream of Copy>(stream: S, reader: Reader) -> Received<S.Item> {
  match reader.route {
    :direct => receive_here(stream, reader)
    :remote => receive_here(stream.on_thread(reader.thread, reader.buffer), reader)
    :merged => receive_here(merge_all([stream]), reader)
  }
}

fn receive_here<S: Copy + Stream of Copy>(stream: S, reader: Reader) -> Received<S.Item> {
  with Hub = stream.hub(thread_count) {
    simulate(only: [], () => run(stream, (edit subscription) => {
      received = follow(edit subscription, reader)
      subscription.request(1)
      _ = tasks.sleep(1m)
      expect subscription.next() is none and stream.stats().open_lanes == 0
      expect open_boards(stream) == 0
      received
    }))
  }
}

// Keeps its own count of requests, and expects no signal to break the protocol.
fn follow<S: Stream of Copy>(
  edit subscription: Subscription<S>,
  reader: Reader,
) -> Received<S.Item> {
  var received = Received<S.Item> { items: [] }, requested = 0, has_ended = false
  for action in reader.actions {
    var signal: Signal<List<S.Item>>? = none
    match action {
      :request(count) => {
        subscription.request(count)
        requested += count
      }
      :next => signal = as_batch(subscription.next())
      :try_next => signal = as_batch(subscription.try_next())
      :next_batch(size) => signal = subscription.next_batch(size)
      :sleep(seconds) => _ = tasks.sleep(Duration.from_seconds(seconds))
    }

    expect not has_ended or signal is none
    given = signal else continue
    match given {
      :item(items) => received.items.extend(items)
      :complete => has_ended = true
      :failed(failure) => (received.failure, has_ended) = (failure, true)
    }

    expect received.items.size <= requested
    expect subscription.outstanding == requested - received.items.size
  }

  if has_ended { return received }
  if reader.rests { _ = tasks.sleep(5m) }
  rest = read_all(edit subscription, reader.page)
  Received { items: received.items + rest.items, failure: rest.failure }
}

fn as_batch<T: Copy + Owned>(signal: Signal<T>?) -> Signal<List<T>>? {
  match try signal {
    :item(item) => :item([item])
    :complete => :complete
    :failed(failure) => :failed(failure)
  }
}

fn plain_zip(left: Received<Int>, right: Received<Int>) -> List<(Int, Int)> {
  List.filled_by(min(left.items.size, right.items.size), i => (left.items[i], right.items[i]))
}

fn plain_leaf(id: Int, plan: Plan) -> Received<Int> {
  Received { items: items_of(id, plan), failure: failure_of(plan) }
}

fn plain_concat(outer: Plan, inners: [Plan]) -> Received<Int> {
  var items = List<Int>()
  for id in 0..outer.count {
    plan = inner_plan(id, inners)
    items.extend(items_of(id, plan))
    if plan.is_broken { return Received { items, failure: broken } }
  }

  Received { items, failure: failure_of(outer) }
}

// How many items came from that leaf. They have to be its first ones, in order.
fn count_from(id: Int, plan: Plan, received: Received<Int>) -> Int {
  own = received.items.filter(item => item / 100 == id)
  expect own == items_of(id, plan).first_items(own.size)
  own.size
}

fn tripled(number: Int) -> Int { number * 3 }

test "map and filter agree with a list's" (plan: Plan, reader: Reader) {
  items = items_of(1, plan).filter(is_odd).map(tripled)
  expect receive(counted(leaf(1, plan).filter(is_odd).map(tripled)), reader)
    == Received { items, failure: failure_of(plan) }
}

test "a merge interleaves its inputs, up to the end of one that fails" (
  plans: Plans,
  reader: Reader,
) {
  stream = merge_all(List.filled_by(plans.size, id => leaf(id, plans[id])))
  received = receive(counted(stream), reader)
  counts = List.filled_by(plans.size, id => count_from(id, plans[id], received))
  expect counts.sum() == received.items.size
  if plans.any(plan => plan.is_broken) {
    expect received.failure == broken
    expect List
      .filled_by(plans.size, id => id)
      .any(id => plans[id].is_broken and counts[id] == plans[id].count)
  } else {
    expect received.failure is none and counts == plans.map(plan => plan.count)
  }
}

test "a zip pairs by position, and ends as its shorter side does" (
  left: Plan,
  right: Plan,
  reader: Reader,
) {
  received = receive(counted(leaf(1, left).zip(leaf(2, right))), reader)
  expect received.items == plain_zip(plain_leaf(1, left), plain_leaf(2, right))
  shortest = [left, right].filter(plan => plan.count == received.items.size)
  expect shortest.any(plan => failure_of(plan) == received.failure)
}

test "an expansion joins its inner streams in order" (
  outer: Plan,
  inners: Plans,
  ahead: Count,
  reader: Reader,
) {
  stream = leaf(0, outer).concat_map(inner_leaf(_, inners), ahead)
  expect receive(counted(stream), reader) == plain_concat(outer, inners)
}

test "a switch never goes back, and finishes its last source" (
  outer: Plan,
  inners: Plans,
  reader: Reader,
) {
  received = receive(counted(leaf(0, outer).switch_map(inner_leaf(_, inners))), reader)
  plans = List.filled_by(outer.count, id => inner_plan(id, inners))
  counts = List.filled_by(plans.size, id => count_from(id, plans[id], received))
  expect received.items.is_sorted() and counts.sum() == received.items.size
  if received.failure is none {
    expect not outer.is_broken
    expect plans.last()?.count == counts.last() and plans.last()?.is_broken != true
  } else if not outer.is_broken {
    // Some source was read to its failure, and nothing came from a later one.
    expect List.filled_by(plans.size, id => id).any(id => {
      plans[id].is_broken and counts[id] == plans[id].count and counts[id + 1..].sum() == 0
    })
  }
}

fn second_leaf(_failure: Failure, plan: Plan) -> Leaf { leaf(2, plan) }

test "a fallback adds its items if the first stream fails" (
  first: Plan,
  second: Plan,
  reader: Reader,
) {
  received = receive(counted(leaf(1, first).fallback(second_leaf(_, second))), reader)
  expect received
    == if first.is_broken {
      Received { items: items_of(1, first) + items_of(2, second), failure: failure_of(second) }
    } else {
      plain_leaf(1, first)
    }
}

// The leaf's number says what the attempt was told.
fn attempt_leaf(attempt: Int, passed_on: Int, plans: [Plan]) -> Leaf {
  leaf(attempt * 100 + passed_on, inner_plan(attempt - 1, plans))
}

fn plain_retry(plans: [Plan], max_retries: Int) -> Received<Int> {
  var items = List<Int>(), retries = 0
  for at, plan in plans {
    items.extend(items_of((at + 1) * 100 + items.size, plan))
    if not plan.is_broken { break }
    if plan.count > 0 { retries = 0 }
    if retries == max_retries { return Received { items, failure: broken } }
    retries += 1
  }

  Received { items }
}

type Retries = Int where 0 <= it <= 2

test "a retry joins its attempts, until one completes or the retries run out" (
  plans: Plans,
  max_retries: Retries,
  pause: Count,
  reader: Reader,
) {
  stream = retry(attempt_leaf(_, _, plans), max_retries, 1s * pause, 1m)
  expect receive(counted(stream), reader) == plain_retry(plans, max_retries)
}

// The zip would end a graph that was repeated forever.
test "the short form of retry gives the items and the end of one run of a whole graph" (
  outer: Plan,
  inners: Plans,
  max_retries: Retries,
  pause: Count,
  reader: Reader,
) {
  once = plain_concat(outer, inners)
  graph = leaf(0, outer).concat_map(inner_leaf(_, inners), ahead: 1)
  stream = counted(graph.retry(max_retries, 1s * pause, 1m))
  received = receive(stream.zip(range(0, once.items.size + 1)).map(left_of), reader)
  expect received == once
}

// No source takes as long as the limit, though a reader may rest for much longer.
test "however slowly a screen asks, a stream that keeps up never times out" (
  outer: Plan,
  inners: Plans,
  reader: Reader,
) {
  stream = leaf(0, outer).timeout(2m).concat_map(inner_leaf(_, inners)).timeout(4m)
  expect receive(counted(stream), reader) == plain_concat(outer, inners)
}

test "a source that a late read has only just started doesn't time out" {
  outer = Plan { count: 0, is_broken: false, place: :source(0, 1, 0), manner: :stalls }
  reader = Reader {
    actions: [:next, :next],
    rests: true,
    page: 1,
    thread: 0,
    buffer: 1,
    route: :direct,
  }

  stream = leaf(0, outer).timeout(2m).concat_map(inner_leaf(_, []))
  expect receive(stream, reader) == Received { items: [] }
}

fn first_is_odd(pair: (Int, Int)) -> Bool { is_odd(pair.0) }

test "operators can be stacked across threads" (
  outer: Plan,
  inners: Plans,
  other: Plan,
  ahead: Count,
  reader: Reader,
) {
  expanded = leaf(0, outer).concat_map(inner_leaf(_, inners), ahead).on_thread(1, 2)
  stream = merge_all([expanded.zip(leaf(9, other))]).filter(first_is_odd)
  pairs = plain_zip(plain_concat(outer, inners), plain_leaf(9, other))
  expect receive(counted(stream), reader).items == pairs.filter(first_is_odd)
}

test "shortcuts pass through zips and merges inside each other" (
  left: Plan,
  right: Plan,
  reader: Reader,
) {
  stream = merge_all([merge_all([leaf(1, left)]).zip(merge_all([leaf(2, right)]))])
  expect receive(counted(stream), reader).items
    == plain_zip(plain_leaf(1, left), plain_leaf(2, right))
}

// Requests just `count` items, a page at a time, and then looks for the end once a minute.
fn read_exactly<S: Copy + Stream of Copy>(stream: S, count: Size, page: Size) -> Signal<S.Item>? {
  with Hub = stream.hub(thread_count) {
    simulate(only: [], () => run(stream, (edit subscription) => {
      var requested = 0
      while requested < count {
        more = min(page, count - requested)
        subscription.request(more)
        requested += more
        for _ in 0..more { expect subscription.next() is some(:item(_)) }
        if requested < count { expect subscription.next() is none }
      }

      if subscription.try_next() is some(end) { return end }
      _ = tasks.sleep(1m)
      subscription.try_next()
    }))
  }
}

test "a merge's end needs no request" (plans: Plans, page: Small, buffer: Buffer) {
  leaves = List.filled_by(plans.size, id => leaf(id, Plan { ..plans[id], is_broken: false }))
  count = plans.sum(plan => Int(plan.count))
  expect read_exactly(merge_all(leaves), count, page) == :complete
  nested = merge_all(leaves.map(one => merge_all([one])))
  expect read_exactly(nested, count, page) == :complete
  expect read_exactly(nested.on_thread(1, buffer), count, page) == :complete
}
