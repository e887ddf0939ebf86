// Who is serving a thread, and so who may run each of its crossings.
//
// The hub records a call of `run` in three places. Each answers its own question under the lock
// where that's asked, and each forgets the call at a different time.
//
// - The Staff, here, says who may run a crossing. Each of a thread's stripes has a copy, so that a
//   job is claimed or failed under its lane's lock alone. It has a call while that's serving.
// - The thread's Desk numbers the calls, and sets lanes aside for each. It has a call from before
//   that's in any Staff until it has left them all, so a janitor can find one that stopped halfway.
// - The hub's one Roster says when to stop the hub. It has only the calls on thread 0, and only
//   until their subscribers end, though those calls go on serving.
import tasks { UnitId }

// Each thread numbers its calls of `run` in order, from 1, and those with the same number count as
// one screen's. Nothing else could match them up.
internal type Run = Size

// Screens, and the calls that run their crossings. Every `subscribe` and `serve` is in the `plain`
// team. A screen that calls `run` has a team of its own, with one call on each thread.
internal type Team = plain | run(Run)

// A call of `serve` or `run` on one thread.
internal data Server { unit: UnitId, team: Team }

// Whether a team's calls on this thread have yet to come, are going, or have all ended.
type Presence = awaited | serving | gone

// A run is `awaited` if it's above `latest_run`, and `gone` if it's neither that nor in
// `serving_runs`. So the runs that have ended take no memory.
internal type Staff {
  latest_run: Size = 0,
  serving_runs: Set<Run> = Set(),
  // The unit of each `serve` that's going.
  pub readonly plain_units: List<UnitId> = [],
  has_plain_ended: Bool = false,
}

internal fn Staff.new() -> Staff { Staff {} }

internal fn Staff.add(edit self, server: Server) {
  claim if @is_deserted() { (old self).is_deserted() }

  match server.team {
    :plain => @plain_units.push(server.unit)
    :run(run) => @add_runs_through(run)
  }
}

// A janitor may remove a server that was stopped before it was added, or after it was removed.
internal fn Staff.remove(edit self, server: Server) {
  match server.team {
    :plain => {
      if @plain_units.find(server.unit) is some(at) { _ = @plain_units.swap_remove(at) }
      @has_plain_ended = true
    }
    :run(run) => {
      @add_runs_through(run)
      @serving_runs.swap_remove(run)
    }
  }
}

// Runs are numbered in order, so the earlier calls have been made too, even if they're not here
// yet.
fn Staff.add_runs_through(edit self, run: Run) {
  while @latest_run < run {
    @latest_run += 1
    @serving_runs.add(@latest_run)
  }
}

// Whether the server may run a crossing of that team. A source uses the providers of the call that
// runs it, and ends with that call, so a `serve` stands in only for a team that has no call here.
internal fn Staff.may_run(self, server: Server, team: Team) -> Bool {
  server.team == team or (server.team is :plain and @presence(team) is not :serving)
}

// Whether a crossing of that team has to fail, since nobody may run it and it's no use waiting.
internal fn Staff.is_stranded(self, team: Team) -> Bool {
  match (@presence(team), @presence(:plain)) {
    (:serving, _) | (_, :serving) => false
    (:gone, _) | (_, :gone) => true
    (:awaited, :awaited) => @is_deserted()
  }
}

// Whether the thread has been served, and no call is serving it now.
internal fn Staff.is_deserted(self) -> Bool {
  @plain_units.is_empty() and @serving_runs.is_empty() and (@has_plain_ended or @latest_run > 0)
}

fn Staff.presence(self, team: Team) -> Presence {
  (is_serving, has_served) = match team {
    :plain => (not @plain_units.is_empty(), @has_plain_ended)
    :run(run) => (@serving_runs.has(run), run <= @latest_run)
  }

  if is_serving { :serving } else if has_served { :gone } else { :awaited }
}
