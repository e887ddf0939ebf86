// A timeout's running clock, and the rules for which time it leaves out.
import ../alarms { Alarm }
import ../attention { Look }
import ../cargo { Link }
import ../timers { clear_alarm, set_alarm }

// The work that a pull found waiting, such as items to drop or a download to start.
internal type Work = nothing | finished | unfinished

// A pull of the timeout's stream that gave no item and no end, with a look from each side of it.
// `is_asking` is false for a pull of 0.
internal data EmptyPull { before: Look, after: Look, is_asking: Bool, work: Work }

// `allowed` is the limit, plus the time that has been left out.
internal type Countdown {
  pub readonly since: MonotonicTime,
  pub readonly allowed: Duration,
  // The end of the last pull, and whether the stream then said that it had more to do.
  pub readonly last: Look,
  pub readonly has_unfinished_work: Bool,
  // A pull of 0 can't tell whether work is waiting. After one, this is the time that has counted
  // since a pull that could.
  in_doubt: Duration? = none,
  // It may be early, and is moved on when it has rung.
  alarm: Alarm,
}
  claim (@in_doubt else 0s) >= 0s

// Starts the clock at `look`, which was taken after a pull that found that work and no item.
internal inline fn Countdown.start<C: Owned>(
  look: Look,
  work: Work,
  limit: Duration,
  link: Link<C>,
) -> Countdown {
  Countdown {
    since: look.now,
    allowed: limit,
    last: look,
    has_unfinished_work: work is :unfinished,
    alarm: set_alarm(link, look.now + limit),
  }
}

internal inline fn Countdown.stop<C: Owned>(self, link: Link<C>) { clear_alarm(link, @alarm) }

internal inline fn Countdown.has_run_out(self, now: MonotonicTime) -> Bool {
  now - @since >= @allowed
}

// Takes account of another pull, and of the gap between that and the one before.
internal inline fn Countdown.record<C: Owned>(edit self, pull: EmptyPull, link: Link<C>) {
  gap = pull.before.now - @last.now
  left_out = @time_to_leave_out(pull)
  @allowed += max(left_out, 0s)
  @in_doubt = if pull.is_asking { none } else { max((@in_doubt else 0s) + gap - left_out, 0s) }
  @last = pull.after
  @has_unfinished_work = pull.work is :unfinished
  @move_alarm(pull.before.now, link)
}

// A stream runs only while it's read, and a source only while its thread is free. This is the time
// that either may have spent waiting for that, since the last pull.
inline fn Countdown.time_to_leave_out(self, pull: EmptyPull) -> Duration {
  next = pull.before
  away = next.away - @last.away
  held_up = min(next.held_up - @last.held_up, away)

  // An earlier read would have found nothing to do, so only a source can have been kept waiting.
  if pull.work is :nothing and not @has_unfinished_work { return held_up }

  // An operator below stopped asking, and the work may have waited even while the screen was
  // reading other streams. It may also have come before a pull of 0, which couldn't see it.
  was_asked_throughout = pull.is_asking and @in_doubt is none and next.breaks == @last.breaks
  if not was_asked_throughout { return next.now - @last.now + (@in_doubt else 0s) }

  // The work would have been done at any time that the screen was reading.
  if next.is_by_screen { return away }

  // A producer gets to its work at once, unless the screen is holding up its thread.
  held_up
}

fn Countdown.move_alarm<C: Owned>(edit self, now: MonotonicTime, link: Link<C>) {
  due = @since + @allowed
  if now < @alarm.due or due == @alarm.due { return }
  clear_alarm(link, @alarm)
  @alarm = set_alarm(link, due)
}
