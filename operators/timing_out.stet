// Timeout: a stream fails if it's asked for an item and gives none for too long.
//
// This reads the stream, and looks at the clock around each pull. countdown.stet keeps the time.
import ../attention { Look, Need }
import ../budget { Budget }
import ../calls { Call, Reply, ask_reader }
import ../cargo { Cargo, Either, Link, call_left }
import ../demand { Emit, Failure, Items, Status, Stream, Thread }
import ../faults { failed_with }
import ../timers { Timing, look }
import ./countdown { Countdown, EmptyPull, Work }

const timed_out = Failure { code: "timeout", message: "no item came in time" }

// `near_lanes` counts the stream's open lanes that may need the screen's thread.
pub type Timed<S: Stream> {
  upstream: S,
  limit: Duration,
  near_lanes: Int = 0,
  countdown: Countdown? = none,
}
  claim @limit >= 0s
  claim if @countdown is some(countdown) { countdown.allowed >= @limit }

// What one pull of the stream came to. `has_changed_lanes` is about those in `near_lanes`.
data Found { status: Status, has_items: Bool, work: Work, has_changed_lanes: Bool }

type TimedLink<C: Cargo> = Link<Either<C, Timing>>

pub fn Timed.new(take upstream: S, limit: Duration) -> Timed<S> {
  claim result.time_limit() == max(limit, 0s) and result.clock_start() is none

  Timed { upstream, limit: max(limit, 0s) }
}

pub Timed<S: Stream> is Items, Stream {
  Item = S.Item
  Cargo = Either<S.Cargo, Timing>

  // The stream is always read before it's judged, so whatever it has ready wins. If it times out,
  // this one's owner cancels it, as after any end.
  fn pull(
    edit self,
    wanted: Size,
    edit budget: Budget,
    emit: Emit<S.Item>,
    link: TimedLink<S.Cargo>,
  ) -> Status {
    // A running clock is read first, since an item may come between the pull and a later reading.
    before: Look? = if @countdown is none { none } else { @look(link) }
    found = @pull_upstream(wanted, edit budget, emit, link)
    if found.has_items {
      // It has to be pulled again, or the clock wouldn't start for the next item.
      @stop_clock(link)
      return if found.status is :waiting { :ready } else { found.status }
    }

    // A pull of 0 can't tell whether an item is ready, so it neither starts the clock nor times
    // out.
    is_asking = wanted > 0
    if found.status is :ended(_) or (before is none and not is_asking) { return found.status }
    has_run_out = if before is some(look) {
      @keep_time(look, found, is_asking, link)
    } else {
      @start_clock(found.work, link)
    }

    if is_asking and has_run_out { :ended(failed_with(timed_out)) } else { found.status }
  }

  fn cancel(edit self, link: TimedLink<S.Cargo>) {
    @stop_clock(link)
    @upstream.cancel((call, edit cargo) => call_left(link, call, edit cargo))
  }
}

inline fn Timed.pull_upstream(
  edit self,
  wanted: Size,
  edit budget: Budget,
  emit: Emit<S.Item>,
  link: TimedLink<S.Cargo>,
) -> Found {
  spent = budget.spent
  var has_items = false, opened = 0
  status = @upstream.pull(
    wanted,
    edit budget,
    item => {
      has_items = true
      emit(item)
    },
    (call, edit cargo) => count_near_lanes(edit opened, link, call, edit cargo),
  )

  @near_lanes += opened
  work: Work = if status is :ready {
    :unfinished
  } else if budget.spent > spent {
    :finished
  } else {
    :nothing
  }

  Found { status, has_items, work, has_changed_lanes: opened != 0 }
}

// This and `keep_time` return whether the clock has run out, as one with a limit of 0 does at once.
inline fn Timed.start_clock(edit self, work: Work, link: TimedLink<S.Cargo>) -> Bool {
  first = @look(link)
  countdown = Countdown.start(first, work, @limit, link)
  @countdown = countdown
  countdown.has_run_out(first.now)
}

// This isn't inline, so that `pull` stays small for the reads that find an item.
fn Timed.keep_time(
  edit self,
  before: Look,
  found: Found,
  is_asking: Bool,
  link: TimedLink<S.Cargo>,
) -> Bool {
  // Work takes time, and the lanes decide what a look measures. With neither, one look will do.
  is_unchanged = found.work is :nothing and not found.has_changed_lanes
  after = if is_unchanged { before } else { @look(link) }
  edit countdown = @countdown else panic("the clock was running before the pull")
  countdown.record(EmptyPull { before, after, is_asking, work: found.work }, link)
  countdown.has_run_out(before.now)
}

fn Timed.stop_clock(edit self, link: TimedLink<S.Cargo>) {
  if @countdown.take() is some(countdown) { countdown.stop(link) }
}

inline fn Timed.look(self, link: TimedLink<S.Cargo>) -> Look {
  need: Need = if @near_lanes > 0 {
    if S.Cargo.depth() > 1 { :any_thread } else { :thread }
  } else {
    if @countdown is none { :nothing } else { :reads }
  }

  look(link, need, @limit)
}

// Makes one of the stream's calls, and counts it if it opens or ends a lane that's near the screen.
// A timeout can't see past a second crossing, so with one of those, every lane counts.
inline fn count_near_lanes<C: Cargo>(
  edit count: Int,
  link: TimedLink<C>,
  take call: Call,
  edit cargo: C?,
) -> Reply {
  thread: Thread? = if call is :hub(:open(own, _, _) | :collect(own, _) | :close(own, _)) {
    own
  } else {
    none
  }

  is_closing = call is :hub(:close(_, _))
  reply = call_left(link, call, edit cargo)
  has_ended = is_closing or reply is :collected(_, :ended(_))
  if thread is some(own) and (has_ended or reply is :opened(_, _)) {
    if C.depth() > 1 or ask_reader(link, :may_hold_screen(own)) is :may_hold_screen(true) {
      count += if has_ended { -1 } else { 1 }
    }
  }

  reply
}

// What proofs/timeouts.stet needs to see.
pub spec fn Timed.upstream_stream(self) -> S { @upstream }
pub spec fn Timed.time_limit(self) -> Duration { @limit }
pub spec fn Timed.clock_start(self) -> MonotonicTime? { @countdown?.since }
pub spec fn Timed.last_look(self) -> Look? { @countdown?.last }
pub spec fn Timed.said_ready(self) -> Bool { @countdown?.has_unfinished_work == true }
pub spec fn Timed.time_allowed(self) -> Duration { @countdown?.allowed else @limit }
