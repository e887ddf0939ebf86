// Timeout: a stream fails if it's asked for an item and gives none for too long.
import ../alarms { Alarm }
import ../attention { Look, Need }
import ../budget { Budget }
import ../calls { Call, Reply }
import ../cargo { Cargo, Either, Link, call_left }
import ../demand { Emit, Failure, Items, Status, Stream, Thread }
import ../timers { Timing, ask, clear_alarm, look, set_alarm }

const timed_out = Failure { code: "timeout", message: "no item came in time" }

// `near_lanes` counts the stream's open lanes that may need the screen's thread.
pub type Timed<S: Stream> {
  upstream: S,
  limit: Duration,
  near_lanes: Int = 0,
  countdown: Countdown? = none,
}
  claim @limit >= 0s
  claim if @countdown is some(countdown) { countdown.allowed >= @limit }

// A running clock. `allowed` is the limit, plus the time that has been left out.
type Countdown {
  since: MonotonicTime,
  allowed: Duration,
  // The end of the last pull, and whether the stream then said that it had more to do.
  last: Look,
  has_more_work: Bool = false,
  // A pull of 0 can't tell whether work is waiting. After one, this is the time that has counted
  // since a pull that could.
  in_doubt: Duration? = none,
  // It may be early, and is moved on when it has rung.
  alarm: Alarm,
}
  claim (@in_doubt else 0s) >= 0s

pub fn Timed.new(take upstream: S, limit: Duration) -> Timed<S> {
  claim result.time_limit() == max(limit, 0s) and result.clock_start() is none

  Timed { upstream, limit: max(limit, 0s) }
}

pub Timed<S: Stream> is Items, Stream {
  Item = S.Item
  Cargo = Either<S.Cargo, Timing>

  // The stream is always read before it's judged, so whatever it has ready wins. If it times out,
  // this one's owner cancels it, as after any end.
  fn pull(
    edit self,
    wanted: Size,
    edit budget: Budget,
    emit: Emit<S.Item>,
    link: Link<Either<S.Cargo, Timing>>,
  ) -> Status {
    // A running clock is read first, since an item may come between the pull and a later reading.
    began: Look? = if @countdown is none { none } else { @look(link) }
    spent = budget.spent
    var has_items = false, opened = 0
    status = @upstream.pull(
      wanted,
      edit budget,
      item => {
        has_items = true
        emit(item)
      },
      (call, edit cargo) => count_near_lanes(edit opened, link, call, edit cargo),
    )

    @near_lanes += opened
    if has_items {
      // It has to be pulled again, or the clock wouldn't start for the next item.
      @stop_clock(link)
      return if status is :waiting { :ready } else { status }
    }

    if status is :ended(_) or (wanted == 0 and began is none) { return status }
    has_worked = status is :ready or budget.spent > spent
    finished = if began is some(start) and not has_worked and opened == 0 {
      start
    } else {
      @look(link)
    }

    now = began?.now else finished.now
    if @countdown is none {
      alarm = set_alarm(link, now + @limit)
      @countdown = Countdown { since: now, allowed: @limit, last: finished, alarm }
    }

    edit countdown = @countdown else panic("the clock has been started")
    had_work = has_worked or countdown.has_more_work
    if began is some(start) { countdown.leave_out_gap(start, had_work, wanted > 0) }
    countdown.last = finished
    countdown.has_more_work = status is :ready
    countdown.move_alarm(now, link)

    // A pull of 0 can't tell whether an item is ready.
    if wanted == 0 or now - countdown.since < countdown.allowed { return status }
    :ended(:failed(Box.of(timed_out)))
  }

  fn cancel(edit self, link: Link<Either<S.Cargo, Timing>>) {
    @stop_clock(link)
    @upstream.cancel((call, edit cargo) => call_left(link, call, edit cargo))
  }
}

fn Timed.stop_clock(edit self, link: Link<Either<S.Cargo, Timing>>) {
  if @countdown.take() is some(countdown) { clear_alarm(link, countdown.alarm) }
}

inline fn Timed.look(self, link: Link<Either<S.Cargo, Timing>>) -> Look {
  need: Need = if @near_lanes > 0 {
    if S.Cargo.depth() > 1 { :any_thread } else { :thread }
  } else {
    if @countdown is none { :nothing } else { :reads }
  }

  look(link, need, @limit)
}

// Makes one of the stream's calls, and counts it if it opens or ends a lane that's near the screen.
inline fn count_near_lanes<C: Cargo>(
  edit count: Int,
  link: Link<Either<C, Timing>>,
  take call: Call,
  edit cargo: C?,
) -> Reply {
  thread: Thread? = if call is :open(own, _, _) | :collect(own, _) | :close(own, _) {
    own
  } else {
    none
  }

  is_closing = call is :close(_, _)
  reply = call_left(link, call, edit cargo)
  has_ended = is_closing or reply is :collected(_, :ended(_))
  if thread is some(own) and (has_ended or reply is :opened(_, _)) {
    if C.depth() > 1 or ask(link, :may_hold_screen(own)) is :may_hold_screen(true) {
      count += if has_ended { -1 } else { 1 }
    }
  }

  reply
}

// A stream runs only while it's read, and a source only while its thread is free. So of the time
// since the last pull, this leaves out what the stream or a source may have spent waiting for that.
fn Countdown.leave_out_gap(edit self, next: Look, had_work: Bool, is_asking: Bool) {
  gap = next.now - @last.now
  away = next.away - @last.away
  held_up = min(next.held_up - @last.held_up, away)
  was_asked_throughout = is_asking and @in_doubt is none and next.breaks == @last.breaks
  left_out = if not had_work {
    held_up
  } else if not was_asked_throughout {
    gap + (@in_doubt else 0s)
  } else if next.is_by_screen {
    away
  } else {
    held_up
  }

  @allowed += max(left_out, 0s)
  @in_doubt = if is_asking { none } else { max((@in_doubt else 0s) + gap - left_out, 0s) }
}

fn Countdown.move_alarm<C: Owned>(edit self, now: MonotonicTime, link: Link<C>) {
  due = @since + @allowed
  if now < @alarm.due or due == @alarm.due { return }
  clear_alarm(link, @alarm)
  @alarm = set_alarm(link, due)
}

// What proofs/timeouts.stet needs to see.
pub spec fn Timed.upstream_stream(self) -> S { @upstream }
pub spec fn Timed.time_limit(self) -> Duration { @limit }
pub spec fn Timed.clock_start(self) -> MonotonicTime? { @countdown?.since }
pub spec fn Timed.last_look(self) -> Look? { @countdown?.last }
pub spec fn Timed.said_ready(self) -> Bool { @countdown?.has_more_work == true }
pub spec fn Timed.time_allowed(self) -> Duration { @countdown?.allowed else @limit }
