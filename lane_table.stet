// The lanes of one stripe, with its copy of their thread's Staff. They're under one lock, so that
// no job can be left waiting for a server that has just gone.
//
// Workers are woken here, since a caller could be stopped before it got to that.
import tasks { Notify, UnitId }
import ./attention { Screen }
import ./board { Listener }
import ./cargo { Cargo }
import ./demand { End }
import ./desk { Lease }
import ./lane { Closing, Collection, Delivery, Job, Keys, Lane }
import ./staff { Server, Staff }

// Each lane is boxed, so that it doesn't share a cache line with another.
internal type LaneTable<C: Cargo> {
  pub readonly lanes: List<Box<Lane<C>>> = [],
  pub readonly staff: Staff = Staff.new(),
}
  // No job waits for a thread that has stopped serving.
  claim if @staff.is_deserted() {
    every lane in @lanes { not lane.has_job() }
  }

internal fn LaneTable.new() -> LaneTable<C> { LaneTable {} }

internal fn LaneTable.open_count(self) -> Size { @lanes.count(lane => lane.is_open()) }

internal fn LaneTable.wakeups(self) -> Int { @lanes.sum(lane => lane.wakeups) }

internal fn LaneTable.listeners(self) -> List<Listener> { @lanes.filter_map(lane => lane.consumer) }

internal inline fn LaneTable.is_abandoned(self, at: u32) -> Bool { @lanes[at].is_abandoned() }

internal inline fn LaneTable.keys(edit self, at: u32) -> Keys {
  @add_lanes_through(at)
  @lanes[at].keys
}

// Returns whether the lane has failed at once, since its job is stranded.
internal inline fn LaneTable.open(
  edit self,
  lease: Lease,
  consumer: Listener,
  screen: Screen,
  count: Size,
  edit job: C?,
) -> Bool {
  claim result == @staff.is_stranded(screen.team)
  claim wake_worker(@lanes[lease.lane.at].keys.job) called

  @add_lanes_through(lease.lane.at)
  wake_worker(@lanes[lease.lane.at].open(lease, consumer, screen, count, edit job))
  is_stranded = @staff.is_stranded(screen.team)
  if is_stranded { _ = @lanes[lease.lane.at].interrupt() }
  is_stranded
}

internal inline fn LaneTable.claim(edit self, at: u32, server: Server) -> Job<C>? {
  screen = @lanes[at].tenancy.screen
  if not @staff.may_run(server, screen.team) { return none }
  Job { cargo: try @lanes[at].claim(server.unit), screen }
}

internal inline fn LaneTable.request(edit self, at: u32, count: Size) {
  claim if (old @lanes)[at].is_starved() { wake_worker(@lanes[at].keys.wake) called }

  if @lanes[at].request(count) is some(producer) { wake_worker(producer) }
}

internal inline fn LaneTable.collect(edit self, at: u32, edit buffer: C?) -> Collection {
  @lanes[at].collect(edit buffer)
}

internal inline fn LaneTable.close(edit self, at: u32, edit leftovers: C?) -> Closing {
  close_lane(edit @lanes[at].value, edit leftovers)
}

internal inline fn LaneTable.deliver(
  edit self,
  at: u32,
  count: Size,
  take end: End?,
  edit batch: C?,
) -> Delivery? {
  @lanes[at].deliver(count, end, edit batch)
}

internal inline fn LaneTable.add_server(edit self, server: Server) { @staff.add(server) }

// Offers each waiting job again, and returns whom to tell of those that fail. But a run that leaves
// a thread which is still served has just its own lanes offered again, by `serving.leave`.
internal fn LaneTable.remove_server(edit self, server: Server) -> List<Listener> {
  var listeners = List<Listener>()
  @staff.remove(server)
  if server.team is :run(_) and not @staff.is_deserted() { return listeners }
  for edit lane in @lanes {
    if offer_job(edit lane.value, @staff) is some(consumer) { listeners.push(consumer) }
  }

  listeners
}

internal fn LaneTable.offer_again(edit self, at: u32) -> Listener? {
  if at >= @lanes.size { return none }
  offer_job(edit @lanes[at].value, @staff)
}

// Does what a stopped unit had left to do with the lane, and returns whether that leaves it to be
// released. If this closes it, its producer cancels whatever is above it. If the unit was its
// producer, it fails, and the caller has to tell its consumer.
internal fn LaneTable.evict(edit self, lease: Lease, unit: UnitId) -> Bool {
  spec at = lease.lane.at

  // The unit is left with no part in the lane, and a lane that it had no part in isn't touched.
  claim if at < @lanes.size and @lanes[at].tenancy.serial == lease.serial {
    not @lanes[at].involves(unit)
  }

  claim every other in 0..(old @lanes).size {
    (old @lanes)[other].involves(unit) or identical(@lanes[other], (old @lanes)[other])
  }

  // A lane isn't released while that lease is still using it.
  claim if result and at < @lanes.size {
    @lanes[at].tenancy.serial < lease.serial or @lanes[at].is_free()
  }

  // The lease may not have opened its lane yet, or may have ended since it was listed.
  serial = @lanes.get(lease.lane.at)?.tenancy.serial else 0
  if serial != lease.serial { return serial < lease.serial and lease.unit == unit }

  edit lane = @lanes[lease.lane.at].value
  var leftovers: C? = none
  if lane.has_producer() and lane.tenancy.producer == unit { _ = lane.interrupt() }
  if lane.is_open() and lane.tenancy.holder == unit { _ = close_lane(edit lane, edit leftovers) }
  lane.is_free() and lane.tenancy.holder == unit
}

// A lane is made by its worker or by its first consumer, whichever comes first.
fn LaneTable.add_lanes_through(edit self, at: u32) {
  while @lanes.size <= at { @lanes.push(Box.of(Lane.new())) }
}

// A claim can't name `wake_all` itself.
inline fn wake_worker(key: Notify) { key.wake_all() }

// A waiting job may have been left for a server that has gone. Returns whom to tell if it fails.
fn offer_job<C: Cargo>(edit lane: Lane<C>, staff: Staff) -> Listener? {
  claim if staff.is_stranded(lane.tenancy.screen.team) { not lane.has_job() }

  if not lane.has_job() { return none }
  if staff.is_stranded(lane.tenancy.screen.team) { return lane.interrupt() }
  wake_worker(lane.keys.job)
  none
}

fn close_lane<C: Cargo>(edit lane: Lane<C>, edit leftovers: C?) -> Closing {
  claim if (old lane).has_producer() { wake_worker(lane.keys.stop) called }

  closing = lane.close(edit leftovers)
  if closing is :interrupt(producer) { wake_worker(producer) }
  closing
}
