// A thread's lanes, by their numbers, and the calls of `run` that they're set aside for.
//
// A call has a worker at each lane whose jobs it may run. For a plain `serve`, that's all of them.
// A run's crossings keep to a few lanes, so that it needs no workers at other screens'.
// staff.stet says how this record of the calls differs from the hub's others.
import tasks { Notify, UnitId }
import ./demand { Thread }
import ./layout { Address, Layout }
import ./staff { Run, Server, Team }

// One use of a lane, from when `unit` reserves it until it's released. Later ones have higher
// serial numbers.
internal data Lease { lane: Address, serial: Int, unit: UnitId }

// The keys that wake a server when it has a lane with no worker, and when the hub is stopped.
internal data Bells { lane_added: Notify, stopped: Notify }

// The lanes that are set aside for a run. `unit` is none until its call on this thread is made.
type Allotment {
  lane_added: Notify,
  unit: UnitId? = none,
  lanes: List<Size> = [],
  free: List<Size> = [],
}

type Place { lease: Lease? = none, allotted_to: Run? = none }

// `free` has the free lanes that are in no allotment. The last one to be freed is used first, since
// it's likeliest to be in a cache. `latest_run` is the last number that a call here was given.
internal type Desk {
  layout: Layout,
  thread: Thread,
  bells: Bells,
  places: List<Place> = [],
  free: List<Size> = [],
  allotments: Map<Run, Allotment> = Map(),
  last_serial: Int = 0,
  latest_run: Size = 0,
}

internal fn Desk.new(layout: Layout, thread: Thread) -> Desk {
  Desk { layout, thread, bells: Bells { lane_added: Notify.new(), stopped: Notify.new() } }
}

internal fn Desk.lane_count(self) -> Size { @places.size }

internal fn Desk.leases(self) -> List<Lease> { @places.filter_map(place => place.lease) }

internal fn Desk.bells_for(self, team: Team) -> Bells {
  Bells { ..@bells, lane_added: @allotment(team)?.lane_added else @bells.lane_added }
}

// The calls of `run` that have yet to be dismissed.
internal fn Desk.servers(self) -> List<Server> {
  @allotments.filter_map((run, allotment) => Server { unit: try allotment.unit, team: :run(run) })
}

internal fn Desk.next_run(edit self, unit: UnitId) -> Run {
  @latest_run += 1
  @allotments.get_or_insert_by(@latest_run, new_allotment).unit = unit
  @latest_run
}

// The lanes at which that team's call needs workers, apart from the first `known`. They come a few
// at a time, so that a slow growth doesn't take a round for each lane.
internal fn Desk.lanes_for(self, team: Team, known: Size) -> List<Address> {
  if team is :run(_) {
    allotment = @allotment(team) else return []
    return allotment.lanes[known..].map(number => @layout.locate(@thread, number))
  }

  if @places.size <= known { return [] }
  List.filled_by(max(@places.size - known, known / 4), i => @layout.locate(@thread, known + i))
}

// Takes a free lane for a crossing of that team, or adds one. A run has lanes set aside unless its
// call here has come and gone.
internal fn Desk.reserve(edit self, unit: UnitId, team: Team) -> Lease {
  number = if team is :run(run) and (run > @latest_run or @allotments.has(run)) {
    @take_allotted_lane(run)
  } else {
    @take_free_lane()
  }

  @last_serial += 1
  lease = Lease { lane: @layout.locate(@thread, number), serial: @last_serial, unit }
  @places[number].lease = lease
  lease
}

internal fn Desk.release(edit self, lane: Address) {
  number = @layout.number_of(lane)
  if @places[number].lease.take() is none { panic("a lane is released only once") }
  run = @places[number].allotted_to else return @free.push(number)
  edit allotment = @allotments.get(run) else panic("a run that's dismissed has no lanes")
  allotment.free.push(number)

  // The call may never come.
  if allotment.unit is none and allotment.free.size == allotment.lanes.size { @dismiss(run) }
}

// Lets any crossing have the run's lanes, as they become free.
internal fn Desk.dismiss(edit self, run: Run) {
  allotment = @allotments.swap_remove(run) else return
  for number in allotment.lanes { @places[number].allotted_to = none }
  @free.extend(allotment.free)
}

fn new_allotment() -> Allotment { Allotment { lane_added: Notify.new() } }

fn Desk.allotment(self, team: Team) -> read Allotment? {
  :run(run) = team else return none
  @allotments.get(run)
}

fn Desk.take_allotted_lane(edit self, run: Run) -> Size {
  edit allotment = @allotments.get_or_insert_by(run, new_allotment)
  if allotment.free.pop() is some(number) { return number }

  added = List.filled_by(max(allotment.lanes.size / 4, 1), _ => @take_free_lane())
  for number in added { @places[number].allotted_to = run }
  edit grown = @allotments.get(run) else panic("it was just found")
  grown.lanes.extend(added)
  grown.free.extend(added[1..])
  grown.lane_added.wake_all()
  added[0]
}

fn Desk.take_free_lane(edit self) -> Size {
  if @free.pop() is some(number) { return number }
  @places.push(Place {})
  @bells.lane_added.wake_all()
  @places.size - 1
}
