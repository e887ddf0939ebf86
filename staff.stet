// The calls that are serving a thread, which decide who may run each of its crossings.
import tasks { UnitId }
import ./hub { Run, Server }

// `runs` has those of the first `runs_made` that are still going, and `plain` has the unit of each
// plain `serve` that is.
internal type Staff {
  runs_made: Size = 0,
  runs: Set<Run> = Set(),
  pub readonly plain: List<UnitId> = [],
  has_lost_a_plain: Bool = false,
  has_lost_a_server: Bool = false,
}

internal fn Staff.new() -> Staff { Staff {} }

internal fn Staff.join(edit self, server: Server) {
  claim if @is_deserted() { (old self).is_deserted() }

  if server.run is some(run) { @count_runs_through(run) } else { @plain.push(server.unit) }
}

internal fn Staff.leave(edit self, server: Server) {
  @has_lost_a_server = true
  if server.run is some(run) {
    @count_runs_through(run)
    @runs.swap_remove(run)
  } else {
    if @plain.find(server.unit) is some(at) { _ = @plain.swap_remove(at) }
    @has_lost_a_plain = true
  }
}

// Runs are numbered in order, so the earlier ones have been made too, even if they've yet to join.
fn Staff.count_runs_through(edit self, run: Run) {
  while @runs_made < run {
    @runs_made += 1
    @runs.add(@runs_made)
  }
}

// A source uses the providers of the call that runs it, and ends with that call. So a screen's
// crossing is for its own call, or for a plain `serve` while it has none.
internal fn Staff.may_run(self, server: Server, run: Run?) -> Bool {
  server.run == run or (server.run is none and not @has_own_call(run))
}

// Whether the thread has stopped serving.
internal fn Staff.is_deserted(self) -> Bool {
  @has_lost_a_server and @plain.is_empty() and @runs.is_empty()
}

// Whether a crossing has to fail, since the calls that may run it have been and gone.
internal fn Staff.has_left(self, run: Run?) -> Bool {
  if not @plain.is_empty() or @has_own_call(run) { return false }
  @has_lost_a_plain or (run is some(number) and number <= @runs_made) or @is_deserted()
}

fn Staff.has_own_call(self, run: Run?) -> Bool { run is some(number) and @runs.has(number) }
