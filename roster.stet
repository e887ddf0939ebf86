// The units of work that are using a hub, and the calls of `run` whose subscribers are going.
// staff.stet says how this record of those calls differs from the hub's others.
import tasks { EndWake, Notify, UnitId }
import ./staff { Run }

// `keeper` is the unit that will take the entry away: the unit itself, or else its janitor's.
type Entry { calls: Size = 0, keeper: UnitId }

// `settled_at` is the `end_wake_count` when it was last found to have no stopped unit.
internal type Roster {
  alarm: Notify,
  units: Map<UnitId, Entry> = Map(),
  run_subscribers: Map<Run, UnitId> = Map(),
  has_had_a_run: Bool = false,
  settled_at: Int? = none,
}

internal fn Roster.new() -> Roster { Roster { alarm: Notify.new() } }

// Adds a call by the current unit. Returns the key that wakes a janitor when any unit is stopped,
// and what `sign_out` needs.
internal fn Roster.sign_in(edit self) -> (Notify, EndWake) {
  unit = tasks.current_unit()
  @units.get_or_insert(unit, Entry { keeper: unit }).calls += 1
  (@alarm, @alarm.wake_one_at_end())
}

internal fn Roster.sign_out(edit self, end_wake: EndWake) {
  end_wake.cancel()
  unit = tasks.current_unit()
  edit entry = @units.get(unit) else panic("a unit signs in before it signs out")
  entry.calls -= 1
  if entry.calls == 0 { @forget(unit) }
}

// Returns the stopped units that have no janitor, or whose janitor was stopped in turn. They're now
// the caller's to clean up after, and then to forget.
internal fn Roster.adopt_stopped(edit self) -> List<UnitId> {
  var adopted = List<UnitId>()
  count = tasks.end_wake_count()
  if @settled_at == count { return adopted }
  for unit, edit entry in @units {
    if not entry.keeper.has_ended() { continue }
    entry.keeper = tasks.current_unit()
    adopted.push(unit)
  }

  if @units.all((unit, entry) => entry.keeper == unit) { @settled_at = count }
  adopted
}

internal fn Roster.forget(edit self, unit: UnitId) { @units.swap_remove(unit) }

internal fn Roster.begin_subscriber(edit self, run: Run) {
  @run_subscribers[run] = tasks.current_unit()
  @has_had_a_run = true
}

// Returns whether it was the last, so that the hub has to be stopped.
internal fn Roster.end_subscriber(edit self, run: Run) -> Bool {
  @run_subscribers.swap_remove(run)
  @run_subscribers.is_empty()
}

// The same, for those that a stopped unit had going.
internal fn Roster.end_subscribers_of(edit self, unit: UnitId) -> Bool {
  @run_subscribers.retain((_, own) => own != unit)
  @has_had_a_run and @run_subscribers.is_empty()
}
