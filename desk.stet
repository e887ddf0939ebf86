// A thread's lanes, by their numbers, and the calls of `run` that they're set aside for.
//
// A call has a worker at each lane whose jobs it may run. For a plain `serve`, that's all of them.
// A run's crossings keep to a few lanes, so that it needs no workers at other screens'.
import tasks { Notify, UnitId }
import ./hub { Address, Bells, Lease, Run, Server }

// The lanes that are set aside for a run. `unit` is none until its call on this thread is made.
type Team {
  lane_added: Notify,
  unit: UnitId? = none,
  lanes: List<Size> = [],
  free: List<Size> = [],
}

type Place { lease: Lease? = none, team: Run? = none }

// `free` has the free lanes that are in no team. The last one to be freed is used first, since it's
// likeliest to be in a cache.
internal type Desk {
  bells: Bells,
  places: List<Place> = [],
  free: List<Size> = [],
  teams: Map<Run, Team> = Map(),
  last_serial: Int = 0,
  run_count: Size = 0,
}

internal fn Desk.new() -> Desk {
  Desk { bells: Bells { lane_added: Notify.new(), stopped: Notify.new() } }
}

internal fn Desk.lane_count(self) -> Size { @places.size }

internal fn Desk.leases(self) -> List<Lease> { @places.filter_map(place => place.lease) }

internal fn Desk.bells_for(self, run: Run?) -> Bells {
  Bells { ..@bells, lane_added: @team(run)?.lane_added else @bells.lane_added }
}

// The calls of `run` that have yet to be dismissed.
internal fn Desk.servers(self) -> List<Server> {
  @teams.filter_map((run, team) => team.unit.map(unit => Server { unit, run }))
}

internal fn Desk.next_run(edit self, unit: UnitId) -> Run {
  @run_count += 1
  @teams.get_or_insert_by(@run_count, new_team).unit = unit
  @run_count
}

// The lanes at which that run, or else a plain `serve`, needs workers, apart from the first
// `known`. They come a few at a time, so that a slow growth doesn't take a round for each lane.
internal fn Desk.lanes_for(self, run: Run?, known: Size) -> List<Size> {
  if run is not none { return copy (@team(run) else return []).lanes[known..] }
  if @places.size <= known { return [] }
  List.filled_by(max(@places.size - known, known / 4), i => known + i)
}

// Takes a free lane for a crossing of that run, or adds one. It then has to be leased.
internal fn Desk.take_lane(edit self, run: Run?) -> Size {
  if run is some(own) and (own > @run_count or @teams.has(own)) {
    @take_from_team(own)
  } else {
    @take_free_lane()
  }
}

internal fn Desk.lease(edit self, number: Size, lane: Address, unit: UnitId) -> Lease {
  @last_serial += 1
  lease = Lease { lane, serial: @last_serial, unit }
  @places[number].lease = lease
  lease
}

internal fn Desk.release(edit self, number: Size) {
  if @places[number].lease.take() is none { panic("a lane is released only once") }
  run = @places[number].team else return @free.push(number)
  edit team = @teams.get(run) else panic("a lane leaves a team that's dismissed")
  team.free.push(number)

  // The call may never come.
  if team.unit is none and team.free.size == team.lanes.size { @dismiss(run) }
}

// Lets any crossing have the run's lanes, as they become free.
internal fn Desk.dismiss(edit self, run: Run) {
  team = @teams.swap_remove(run) else return
  for number in team.lanes { @places[number].team = none }
  @free.extend(team.free)
}

fn new_team() -> Team { Team { lane_added: Notify.new() } }

fn Desk.team(self, run: Run?) -> read Team? { @teams.get(try run) }

fn Desk.take_from_team(edit self, run: Run) -> Size {
  edit team = @teams.get_or_insert_by(run, new_team)
  if team.free.pop() is some(number) { return number }

  added = List.filled_by(max(team.lanes.size / 4, 1), _ => @take_free_lane())
  for number in added { @places[number].team = run }
  edit grown = @teams.get(run) else panic("it was just found")
  grown.lanes.extend(added)
  grown.free.extend(added[1..])
  grown.lane_added.wake_all()
  added[0]
}

fn Desk.take_free_lane(edit self) -> Size {
  if @free.pop() is some(number) { return number }
  @places.push(Place {})
  @bells.lane_added.wake_all()
  @places.size - 1
}
