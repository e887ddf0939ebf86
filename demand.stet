// Streams that send only as many items as their subscriber has requested.

pub module

import tasks
import ./budget { Budget }
import ./cargo { Cargo, Link }
import ./faults { Fault }
import ./hub { Hub, Lanes, Stats }
import ./janitor { Janitor }
import ./operators/concatenating
import ./operators/crossing
import ./operators/falling_back
import ./operators/fetching
import ./operators/mapping
import ./operators/merging
import ./operators/one_of
import ./operators/retrying
import ./operators/switching
import ./operators/timing_out
import ./operators/values
import ./operators/zipping
import ./serving
import ./subscription
import ./workers

// Why a stream failed. All streams share this type, so that sources from different teams can be
// joined. `code` is for programs to match on, and `message` is for people.
pub data Failure { code: Text, message: Text = "" }

Failure is Shown {
  fn text(self) -> Text {
    if @message.is_empty() { @code } else { "{@code}: {@message}" }
  }
}

// How a stream ended. The box keeps a Status small enough to be returned in registers.
internal type End = complete | failed(Box<Fault>)

// What a pull found, besides the items that it passed on.
//
// - `ready`: another pull may find more at once.
// - `waiting`: no pull would find more until the caller is woken. After a pull of 0, that's only
//   promised of another pull of 0.
// - `ended`: the items that were just passed on are the last.
internal type Status = ready | waiting | ended(End)

// Takes the items of a pull, one by one.
internal type Emit<T> = nonblocking fn(take T)
internal type Sift<T> = nonblocking fn(take T) -> T?

// How many items an operator may go through in one pull without filling it. It then returns
// `ready`, so that an endless run of dropped items can't keep a cancel or another stream waiting.
// It stops sooner if the pull's Budget is spent.
internal const max_steps = 1024

// Names the type of a stream's items.
pub trait Items: Owned { type Item: Owned }

// A description of where items come from. Nothing runs until it has a subscriber.
pub trait Stream: Items {
  type Cargo: Cargo

  // Requests `wanted` items, and passes those that are ready to `emit`, but never more. A pull of 0
  // asks only whether the stream has ended. A stream that has ended is never pulled again.
  // proofs/requests.stet proves the bound for each kind of stream. Its inputs share its `budget`.
  internal concurrent nonblocking pull(
    edit self,
    wanted: Size,
    edit budget: Budget,
    emit: Emit<Self.Item>,
    link: Link<Self.Cargo>,
  ) -> Status

  // A pull that puts its items in `batch`, which is empty. It's the only kind that may wait, and
  // only a crossing's producer calls it.
  internal concurrent fill(
    edit self,
    wanted: Size,
    edit budget: Budget,
    edit batch: List<Self.Item>,
    link: Link<Self.Cargo>,
  ) -> Status {
    @pull(wanted, edit budget, item => batch.push(item), link)
  }

  // A pull for a map or a filter. `sift` returns each item that it has no more use for.
  internal concurrent nonblocking sift(
    edit self,
    wanted: Size,
    edit budget: Budget,
    sift: Sift<Self.Item>,
    link: Link<Self.Cargo>,
  ) -> Status {
    @pull(wanted, edit budget, item => { _ = sift(item) }, link)
  }

  // A shortcut for `next`. If a stream has an item to spare, a pull of 1 would only pass that on
  // and return `ready`, and `take_spare` does the same. It's always right to say that there's none.
  internal has_spare(self) -> Bool uses nothing { false }

  internal take_spare(edit self) -> Self.Item uses nothing { panic("it has no item to spare") }

  // Closes the stream's lanes. Its owner calls this once, when it has ended or is no longer wanted.
  internal concurrent nonblocking cancel(edit self, _link: Link<Self.Cargo>) {}
}

// An app's own feed, search or download. `from_source` makes a stream of it.
pub trait Source: Items {
  // Sends up to `outlet.wanted` items, which is at least 1. It may wait and use ports, but should
  // return once it has something, since that's when its items leave. If it fails, the items that it
  // has sent come before the failure. If its stream is canceled, so are its waits, and then its
  // result is ignored.
  concurrent fetch(edit self, edit outlet: Outlet<Self.Item>) -> Progress fails Failure
}

pub type Outlet<T: Owned> = fetching.Outlet<T>

// Whether a source should be asked again.
pub type Progress = more | complete

// The types of streams, for naming what a function returns.
pub type Range = values.Range
pub type Listed<T: Owned> = values.Listed<T>
pub type Crossed<S: Stream> = crossing.Crossed<S>
pub type Fetching<F: Source> = fetching.Fetching<F>
pub type Fetched<F: Source> = Crossed<Fetching<F>>
pub type Mapped<S: Stream, U: Owned> = mapping.Mapped<S, U>
pub type Filtered<S: Stream> = mapping.Filtered<S>
pub type Merged<S: Stream> = merging.Merged<S>
pub type Zipped<A: Stream, B: Stream> = zipping.Zipped<A, B>
pub type Concatenated<S: Stream, Inner: Stream> = concatenating.Concatenated<S, Inner>
pub type Switched<S: Stream, Inner: Stream> = switching.Switched<S, Inner>
pub type Retried<S: Stream> = retrying.Retrying<S, MadeBy<S>>
pub type Rerun<S: Copy + Stream> = retrying.Retrying<S, CopiesOf<S>>
pub type Timed<S: Stream> = timing_out.Timed<S>

pub type WithFallback<S: Stream, Second: Stream + Items of S.Item> =
  falling_back.WithFallback<S, Second>

// A stream that's either `:left(a)` or `:right(b)`, for a function that chooses between two types.
pub type OneOf<A: Stream, B: Stream + Items of A.Item> = one_of.OneOf<A, B>

// A number of items that a buffer holds, or that come in one batch.
pub type BatchSize = Size where it >= 1

pub const default_buffer: BatchSize = 256

// Threads are numbered as `cores.each` numbers them, so 0 is the one that main runs on.
pub type Thread = Size

// The numbers from `start` up to but not including `end`.
pub fn range(start: Int, end: Int) -> Range { values.Range.new(start, end) }

// The items of a list, followed by `failure` if there is one, and otherwise by completion.
pub fn from_list<T: Owned>(take items: List<T>, take failure: Failure? = none) -> Listed<T> {
  values.Listed.new(items, failure)
}

// The items of `source`, which is run in a task of its own on `thread`. It gets at most `buffer`
// items ahead, and is asked for at most half of that many at a time.
pub fn from_source<F: Source>(
  take source: F,
  thread: Thread,
  buffer: BatchSize = default_buffer,
) -> Fetched<F> {
  fetching.Fetching.new(source).on_thread(thread, buffer)
}

// Runs this stream on `thread`, and brings its signals to whichever thread reads the result. It
// gets at most `buffer` items ahead, and is asked for more when half of that many have been read.
pub fn Stream.on_thread(
  take self,
  thread: Thread,
  buffer: BatchSize = default_buffer,
) -> Crossed<Self> {
  crossing.Crossed.new(self, thread, buffer)
}

// Converts each item. A stream stores its functions, so pass a named one or a call with `_`.
pub fn Stream.map<U: Owned>(take self, take convert: fn(Self.Item) -> U) -> Mapped<Self, U> {
  mapping.Mapped.new(self, convert)
}

// Passes on only the items for which `keep` is true.
pub fn Stream.filter(take self, take keep: fn(Self.Item) -> Bool) -> Filtered<Self> {
  mapping.Filtered.new(self, keep)
}

// The items of all the streams, as they come. Each stream's own items stay in order, and streams
// that both have items take turns. It completes when they all have, and fails as soon as one does.
pub fn merge_all<S: Stream>(take streams: List<S>) -> Merged<S> { merging.Merged.new(streams) }

// Like `merge_all`, for two streams of different types.
pub fn Stream.merge<B: Stream + Items of Self.Item>(
  take self,
  take other: B,
) -> Merged<OneOf<Self, B>> {
  merge_all<OneOf<Self, B>>([:left(self), :right(other)])
}

// Pairs the first items of the two streams, then the second, and so on. It ends when either stream
// has ended and all of that one's items have been paired.
pub fn Stream.zip<B: Stream>(take self, take other: B) -> Zipped<Self, B> {
  zipping.Zipped.new(self, other)
}

// Expands each item into a stream, and passes on all of one's items before any of the next's. The
// next `ahead` streams are started early, and fill their own buffers while they wait for their
// turn. A failure also waits for its turn.
pub fn Stream.concat_map<Inner: Stream>(
  take self,
  take expand: fn(Self.Item) -> Inner,
  ahead: Size = 0,
) -> Concatenated<Self, Inner> {
  concatenating.Concatenated.new(self, expand, ahead)
}

// Expands each item into a stream, and passes on the items of only the latest. A newer item cancels
// the stream before it, and drops whatever that still held. It completes when this stream and the
// latest one both have, and fails as soon as either does.
//
// Items that it has already passed into a crossing, a zip or a `concat_map` are still delivered, so
// put the switch last.
pub fn Stream.switch_map<Inner: Stream>(
  take self,
  take expand: fn(Self.Item) -> Inner,
) -> Switched<Self, Inner> {
  switching.Switched.new(self, expand)
}

// Passes on this stream's items. If it then fails, it's released, and the stream that `replacement`
// makes of the failure takes over. The failure "interrupted" is never replaced.
pub fn Stream.fallback<Second: Stream + Items of Self.Item>(
  take self,
  take replacement: fn(Failure) -> Second,
) -> WithFallback<Self, Second> {
  falling_back.WithFallback.new(self, replacement)
}

// The items of the streams that `attempt` makes, one after another until one completes. It's given
// the attempt's number, from 1, and how many items have been passed on so far.
//
// An attempt that fails is released, and the next is made after a pause. Each pause is twice the
// one before, but at most `longest_pause`, and a negative time counts as 0. An item starts the
// pauses and the count of retries afresh. A failure is passed on at once if there have been
// `max_retries` in a row, which may be `unlimited`, if it isn't worth retrying, or if it's
// "interrupted". Stopping the hub ends a pause with that failure.
pub fn retry<S: Stream>(
  take attempt: fn(Int, Int) -> S,
  max_retries: Size,
  first_pause: Duration,
  longest_pause: Duration,
  take is_worth_retrying: fn(Failure) -> Bool = any_failure,
) -> Retried<S> {
  attempts = MadeBy<S> { attempt }
  retrying.Retrying.new(attempts, max_retries, first_pause, longest_pause, is_worth_retrying)
}

// Like `demand.retry`, but each attempt is a fresh copy of this stream. Once it has passed on an
// item, it passes on any failure without a call of `is_worth_retrying`, so no item comes twice.
pub fn Stream.retry<Self: Copy>(
  take self,
  max_retries: Size,
  first_pause: Duration,
  longest_pause: Duration,
  take is_worth_retrying: fn(Failure) -> Bool = any_failure,
) -> Rerun<Self> {
  attempts = CopiesOf<Self> { original: self }
  retrying.Retrying.new(attempts, max_retries, first_pause, longest_pause, is_worth_retrying)
}

fn any_failure(_failure: Failure) -> Bool { true }

// Cancels this stream and fails with the code "timeout" if it's asked for an item, and gives none
// for `limit`. The time between two reads doesn't count if the stream had work waiting in it, or a
// source that needed the screen's thread. An item or an end that's ready when it's read always
// wins. A negative limit counts as 0.
pub fn Stream.timeout(take self, limit: Duration) -> Timed<Self> {
  timing_out.Timed.new(self, limit)
}

// What a subscriber receives. A stream gives any number of items, and then at most one of the
// other two.
pub type Signal<T> = item(T) | complete | failed(Failure)

pub type Subscription<S: Stream> = subscription.Subscription<S>

// Request this many to receive everything.
pub const unlimited: Size = 1 << 56

// Returns the state that this stream's threads share. A package can't start threads, so the app
// provides this around its own call of `cores.each`:
//
//     with Hub = stream.hub(threads: 2) {
//       cores.each(2, thread => stream.run(thread, (edit subscription) => …))
//     }
//
// It serves any number of subscriptions to streams of this type, until it's stopped. If one of them
// names a thread that isn't below `threads`, its subscriber panics.
pub fn Stream.hub(self, threads: Size) -> Lanes<GraphCargo<Self>> uses tasks { hub.new(threads) }

// Call this on each of the hub's threads. It runs this screen's crossings there, and on thread 0 it
// also runs `subscriber`. The hub is stopped once no `run` on it has its subscriber going, and then
// all of the calls return. This one then fails if its subscriber did.
//
// Calls are matched by their order, so several screens have to keep the same order on every thread.
pub fn Stream.run<Self: Copy, E>(
  self,
  thread: Thread,
  subscriber: fn(edit Subscription<Self>) fails E,
) fails E uses tasks, Hub {
  // A failure is held back, so that this call too returns only once the hub has stopped.
  var failure: E? = none
  workers.run<GraphCargo<Self>>(thread, run => {
    if thread > 0 { return }
    Hub<GraphCargo<Self>>.begin_subscriber(0, run)
    subscription.subscribe(copy self, :run(run), subscriber) catch cause { failure = cause }
    serving.end_subscriber<GraphCargo<Self>>(run)
  })

  if take failure is some(cause) { fail cause }
}

// An app whose screens come and go uses `serve`, `subscribe` and `stop` in place of `run`.

// Runs the crossings to `thread` of each plain `subscribe`, and of each `run` that has no call of
// its own there, until the hub is stopped or the task is canceled. Those that it was running then
// fail, with the code "interrupted". So do those that start later, while no call may run them.
pub fn Stream.serve(self, thread: Thread) uses tasks, Hub {
  workers.serve<GraphCargo<Self>>(thread)
}

// Stops the hub for good. A crossing that hasn't ended then fails, with the code "interrupted".
pub fn Stream.stop(self) uses Hub { serving.stop<GraphCargo<Self>>() }

// Calls `subscriber` with a subscription that has requested nothing yet, and cancels that when it
// returns or fails, or when a panic or a limit stops it. Any task on any thread can call this.
// Its crossings are run only by `serve`, and never by `run`.
pub fn Stream.subscribe<R: Owned, E>(
  take self,
  subscriber: fn(edit Subscription<Self>) -> R fails E,
) -> R fails E uses tasks, Hub {
  subscription.subscribe(self, :plain, subscriber)
}

// Reports on the hub that serves this type of stream.
pub fn Stream.stats(self) -> Stats uses Hub {
  Janitor<GraphCargo<Self>>.sweep()
  hub.total_stats<GraphCargo<Self>>()
}

// These appear in the type of a hub. An app doesn't need to name them.
pub type GraphCargo<S: Stream> = cargo.GraphCargo<S>
pub type NoCargo = cargo.NoCargo
pub type Either<A: Cargo, B: Cargo> = cargo.Either<A, B>

// Nor these, which tell the two forms of retry apart.
pub type MadeBy<S: Stream> = retrying.MadeBy<S>
pub type CopiesOf<S: Copy + Stream> = retrying.CopiesOf<S>
