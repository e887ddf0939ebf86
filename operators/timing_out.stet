// Timeout: a stream fails if it's asked for an item and gives none for too long.
import ../alarms { Alarm }
import ../budget { Budget }
import ../cargo { Either, Link, call_left }
import ../demand { Emit, Failure, Items, Status, Stream }
import ../timers { Timing, clear_alarm, read_clock, set_alarm }

const timed_out = Failure { code: "timeout", message: "no item came in time" }

pub type Timed<S: Stream> { upstream: S, limit: Duration, countdown: Countdown? = none }
  claim @limit >= 0s
  claim if @countdown is some(countdown) { countdown.allowed >= @limit }

// A running clock. `allowed` is the limit, plus any time that late reads have added.
// `worked_until` is the end of the last pull in which the stream had something to do, and
// `has_more_work` is whether it has said so of the next.
type Countdown {
  since: MonotonicTime,
  allowed: Duration,
  worked_until: MonotonicTime,
  has_more_work: Bool = false,
  may_extend: Bool = true,
  alarm: Alarm,
}

pub fn Timed.new(take upstream: S, limit: Duration) -> Timed<S> {
  claim result.time_limit() == max(limit, 0s) and result.clock_start() is none

  Timed { upstream, limit: max(limit, 0s) }
}

pub Timed<S: Stream> is Items, Stream {
  Item = S.Item
  Cargo = Either<S.Cargo, Timing>

  // The stream is always read before it's judged, so whatever it has ready wins. If it times out,
  // this one's owner cancels it, as after any end.
  fn pull(
    edit self,
    wanted: Size,
    edit budget: Budget,
    emit: Emit<S.Item>,
    link: Link<Either<S.Cargo, Timing>>,
  ) -> Status {
    // A running clock is read first, since an item may come between the pull and a later reading.
    began: MonotonicTime? = if @countdown is none { none } else { read_clock(link) }
    spent = budget.spent
    var has_items = false
    status = @upstream.pull(
      wanted,
      edit budget,
      item => {
        has_items = true
        emit(item)
      },
      (call, edit cargo) => call_left(link, call, edit cargo),
    )

    if has_items {
      // It has to be pulled again, or the clock wouldn't start for the next item.
      @stop_clock(link)
      return if status is :waiting { :ready } else { status }
    }

    if status is :ended(_) or (wanted == 0 and began is none) { return status }
    now = began else read_clock(link)
    if @countdown is none {
      @countdown = Countdown {
        since: now,
        allowed: @limit,
        worked_until: now,
        alarm: set_alarm(link, now + @limit),
      }
    }

    edit countdown = @countdown else panic("the clock has been started")
    had_work = replace(edit countdown.has_more_work, status is :ready)
    if had_work or status is :ready or budget.spent > spent {
      countdown.make_up_for_lateness(now, @limit, link)
      countdown.worked_until = read_clock(link)
    }

    // A pull of 0 can't tell whether an item is ready.
    if wanted == 0 or now - countdown.since < countdown.allowed { return status }
    :ended(:failed(Box.of(timed_out)))
  }

  fn cancel(edit self, link: Link<Either<S.Cargo, Timing>>) {
    @stop_clock(link)
    @upstream.cancel((call, edit cargo) => call_left(link, call, edit cargo))
  }
}

fn Timed.stop_clock(edit self, link: Link<Either<S.Cargo, Timing>>) {
  if @countdown.take() is some(countdown) { clear_alarm(link, countdown.alarm) }
}

// A stream runs only while it's read. So if a late read finds that it had work waiting, it gets
// back the time by which that read was late. Every read is a little late, so that's only done again
// after one that's late by the whole limit.
fn Countdown.make_up_for_lateness<C: Owned>(
  edit self,
  now: MonotonicTime,
  limit: Duration,
  link: Link<C>,
) {
  lateness = min(now - @since - @allowed, now - @worked_until)
  if lateness <= 0s or (lateness < limit and not @may_extend) { return }

  @may_extend = lateness >= limit
  @allowed = now - @since + min(lateness, limit)
  clear_alarm(link, @alarm)
  @alarm = set_alarm(link, @since + @allowed)
}

// What proofs/timeouts.stet needs to see.
pub spec fn Timed.upstream_stream(self) -> S { @upstream }
pub spec fn Timed.time_limit(self) -> Duration { @limit }
pub spec fn Timed.clock_start(self) -> MonotonicTime? { @countdown?.since }
