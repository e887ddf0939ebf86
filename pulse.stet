// Measures how long a screen's thread is held up, for timeouts that can't see that for themselves.
//
// A task beside the subscriber beats every so often, and a beat is late by as long as the thread
// was busy. It starts when it's first read, and slows down while it isn't.
import tasks { Notify, UnitId }

// So a timeout misses at most this fraction of its limit each time that the thread is held up.
const beats_per_limit = 16

// A sleep may end this late on a thread that has nothing else to do.
const sleep_precision = 1ms

// `holder` is the unit of work that has to close it.
internal type Pulse {
  pub readonly key: Notify,
  pub readonly holder: UnitId,
  period: Duration = forever,
  due: MonotonicTime? = none,
  held_up: Duration = 0s,
}

internal fn Pulse.new(holder: UnitId) -> Pulse { Pulse { key: Notify.new(), holder } }

// Returns the total so far, and has the beats come often enough for a timeout with that limit.
internal fn Pulse.read(edit self, now: MonotonicTime, limit: Duration) -> Duration {
  @period = min(@period, max(limit / beats_per_limit, sleep_precision))
  if now + @period < (@due else MonotonicTime.distant_future()) {
    @due = now + @period
    @key.wake_all()
  }

  @held_up + @lateness(now)
}

// Returns how long to wait for the next beat, unless the key is woken first.
internal fn Pulse.beat(edit self, now: MonotonicTime) -> Duration {
  due = @due else return forever
  if now < due { return due - now }
  @held_up += @lateness(now)
  @period += @period / beats_per_limit
  @due = now + @period
  @period
}

fn Pulse.lateness(self, now: MonotonicTime) -> Duration {
  max(now - (@due else now) - sleep_precision, 0s)
}
