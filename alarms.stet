// The times at which a reader's waiting streams have more to do.
//
// Each task that reads a graph keeps its own alarms. It rings those that are due before each pull,
// and waits no longer than until the next. So a timer needs no task or thread, and goes away with
// its reader.
import sorted { SortedMap }
import ./board { Listener }

// The serial number tells apart alarms that are due together.
internal data Alarm { due: MonotonicTime, serial: Int }

pub Alarm is Ordered

// Most readers never set one, and so never make the map.
internal type Alarms { pending: Box<SortedMap<Alarm, Listener>>? = none, last_serial: Int = 0 }

internal fn Alarms.new() -> Alarms { Alarms {} }

internal fn Alarms.set(edit self, due: MonotonicTime, listener: Listener) -> Alarm {
  @last_serial += 1
  alarm = Alarm { due, serial: @last_serial }
  if @pending is none { @pending = Box.of(SortedMap.new()) }
  if edit @pending is some(pending) { _ = pending.put(alarm, listener) }
  alarm
}

// The alarm may have rung already.
internal fn Alarms.clear(edit self, alarm: Alarm) {
  if edit @pending is some(pending) { _ = pending.remove(alarm) }
}

internal inline fn Alarms.is_empty(self) -> Bool { (@pending else return true).is_empty() }

internal inline fn Alarms.next_due(self) -> MonotonicTime? { (try @pending).first()?.key.due }

// Removes the earliest alarm if it's due, and returns whom to tell.
internal fn Alarms.take_due(edit self, now: MonotonicTime) -> Listener? {
  if (try @next_due()) > now { return none }
  edit pending = try @pending
  pending.pop_first()?.value
}
