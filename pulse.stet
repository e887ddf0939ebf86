// Measures how long a screen's thread is held up, for timeouts that can't see that for themselves.
//
// A task beside the subscriber beats every so often. If a beat is late, the thread may have been
// busy ever since the one before. It starts when it's first read, and slows down while it isn't.
import tasks { Notify, UnitId }
import ./layout { Layout }

// A busy spell that's shorter than this fraction of a timeout's limit may fall between two beats.
const beats_per_limit = 16
const shortest_period = 1ms

// A sleep may end this late on a thread that has nothing else to do.
const tolerance = 2ms

// `holder` is the unit of work that has to close it.
type Pulse {
  key: Notify,
  holder: UnitId,
  period: Duration = forever,
  due: MonotonicTime? = none,
  held_up: Duration = 0s,
}

fn Pulse.new(holder: UnitId) -> Pulse { Pulse { key: Notify.new(), holder } }

// Returns the total so far, and has the beats come often enough for a timeout with that limit.
fn Pulse.read(edit self, now: MonotonicTime, limit: Duration) -> Duration {
  @period = min(@period, max(limit / beats_per_limit, shortest_period))
  if now + @period < (@due else MonotonicTime.distant_future()) {
    @due = now + @period
    @key.wake_all()
  }

  @held_up + @overdue(now)
}

// Returns how long to wait for the next beat, unless the key is woken first.
fn Pulse.beat(edit self, now: MonotonicTime) -> Duration {
  due = @due else return forever
  if now < due { return due - now }
  @held_up += @overdue(now)
  @period += @period / beats_per_limit
  @due = now + @period
  @period
}

// The time since the last beat, if the next one is late.
fn Pulse.overdue(self, now: MonotonicTime) -> Duration {
  lateness = now - (@due else now)
  if lateness > tolerance { @period + lateness } else { 0s }
}

// The pulses of one stripe, by their numbers, which are never used again.
internal type PulseTable { pulses: Map<Int, Pulse> = Map(), opened: Int = 0 }

internal fn PulseTable.new() -> PulseTable { PulseTable {} }

internal fn PulseTable.open_count(self) -> Size { @pulses.size }

// Returns a number that picks this stripe when it's given to the hub, and the key for its beats.
internal fn PulseTable.open(edit self, layout: Layout, stripe: Int, unit: UnitId) -> (Int, Notify) {
  @opened += 1
  number = @opened * layout.stripe_count + stripe
  (number, @pulses.get_or_insert(number, Pulse.new(unit)).key)
}

// A producer may still read a pulse that has been closed.
internal fn PulseTable.read(
  edit self,
  number: Int,
  now: MonotonicTime,
  limit: Duration,
) -> Duration {
  if edit @pulses.get(number) is some(pulse) { pulse.read(now, limit) } else { 0s }
}

internal fn PulseTable.beat(edit self, number: Int, now: MonotonicTime) -> Duration {
  edit pulse = @pulses.get(number) else panic("a pulse is closed after its last beat")
  pulse.beat(now)
}

internal fn PulseTable.close(edit self, number: Int) { @pulses.swap_remove(number) }

internal fn PulseTable.close_all_of(edit self, unit: UnitId) {
  @pulses.retain((_, pulse) => pulse.holder != unit)
}
