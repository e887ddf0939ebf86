// The only state that threads share: a lane for each crossing that's in use.
//
// The lanes are spread over stripes, which each have their own lock, so the two ends of a lane
// seldom meet anyone else there.

pub module

import tasks { EndWake, Notify, UnitId }
import ./attention { Screen }
import ./board { BoardTable, Listener }
import ./cargo { Cargo }
import ./demand { End }
import ./desk { Bells, Desk, Lease }
import ./lane { Closing, Collection, Delivery, Job, Keys, Lane }
import ./layout { Address, Layout }
import ./pulse { PulseTable }
import ./roster { Roster }
import ./staff { Run, Server, Staff, Team }

// `open_lanes` counts the crossings that are in use. `wakeups` counts the times that one side of a
// lane has had to wake the other with items, an end or a request.
pub data Stats { open_lanes: Size, wakeups: Int }

// What a stripe holds, for tests that look for leaks. `lanes` counts those that the desk has ever
// handed out, if this stripe has one.
internal data Census { lanes: Size, open_boards: Int, open_pulses: Size }

// Each operation's first argument picks a stripe. A thread's number picks the one with its desk.
pub port Hub<C: Cargo> {
  internal layout(stripe: Int) -> Layout
  internal stats(stripe: Int) -> Stats
  internal wake(stripe: Int, key: Notify)

  // Stops one stripe, and returns all who need to hear of it.
  internal stop(stripe: Int) -> List<Listener>
  internal is_stopped(stripe: Int) -> Bool
  internal bells(thread: Int, team: Team) -> Bells
  internal next_run(thread: Int, unit: UnitId) -> Run

  // Each of a thread's stripes keeps a copy of its Staff. Removing a server, or offering a waiting
  // job again, may fail jobs, and these return who needs to hear of that.
  internal add_server(stripe: Int, server: Server)
  internal remove_server(stripe: Int, server: Server) -> List<Listener>
  internal offer_again(stripe: Int, at: u32) -> Listener?
  internal servers(thread: Int) -> List<Server>

  // Whether the unit is known to be on that thread, by calling `serve` or having made the hub.
  internal has_unit(thread: Int, unit: UnitId) -> Bool

  // All who listen to any of the stripe's lanes and boards.
  internal listeners(stripe: Int) -> List<Listener>

  // These call the methods of the Roster, which is in the first stripe.
  internal sign_in(stripe: Int) -> (Notify, EndWake)
  internal sign_out(stripe: Int, end_wake: EndWake)
  internal adopt_stopped(stripe: Int) -> List<UnitId>
  internal forget(stripe: Int, unit: UnitId)
  internal begin_subscriber(stripe: Int, run: Run)
  internal end_subscriber(stripe: Int, run: Run) -> Bool
  internal end_subscribers_of(stripe: Int, unit: UnitId) -> Bool

  // These call the methods of the thread's Desk. `reserve` returns none if there's no such thread.
  internal reserve(thread: Int, unit: UnitId, team: Team) -> Lease?
  internal release(thread: Int, lane: Address)
  internal leases(thread: Int) -> List<Lease>
  internal lanes_for(thread: Int, team: Team, known: Size) -> List<Address>
  internal dismiss(thread: Int, run: Run)

  // These call the methods of Lane. `open`, `request` and `close` wake the worker themselves.
  // `open` returns whether the hub has stopped or the job's servers have left, and `collect` also
  // says how many items it found.
  internal keys(stripe: Int, at: u32) -> Keys

  internal open(
    stripe: Int,
    lease: Lease,
    consumer: Listener,
    screen: Screen,
    count: Size,
    edit job: C?,
  ) -> Bool

  internal claim(stripe: Int, at: u32, server: Server) -> Job<C>?

  internal request(stripe: Int, at: u32, count: Size)
  internal collect(stripe: Int, at: u32, edit buffer: C?) -> (Size, Collection)
  internal close(stripe: Int, at: u32, edit leftovers: C?) -> Closing
  internal deliver(stripe: Int, at: u32, count: Size, take end: End?, edit batch: C?) -> Delivery?
  internal is_abandoned(stripe: Int, at: u32) -> Bool

  internal open_board(stripe: Int, listener: Listener, unit: UnitId) -> u32
  internal post(stripe: Int, at: u32, input: u32) -> Listener?
  internal read_board(stripe: Int, at: u32) -> List<u32>
  internal close_board(stripe: Int, at: u32)

  // Does what a stopped unit had left to do with the lane, and returns whether that leaves it to be
  // released. If this closes it, its producer cancels whatever is above it. If the unit was its
  // producer, it fails, and the caller has to tell its consumer.
  internal evict(stripe: Int, lease: Lease, unit: UnitId) -> Bool

  // Closes the boards and pulses that a stopped unit held.
  internal close_all_of(stripe: Int, unit: UnitId)

  // A pulse's number picks its stripe.
  internal open_pulse(stripe: Int, unit: UnitId) -> (Int, Notify)
  internal read_pulse(pulse: Int, now: MonotonicTime, limit: Duration) -> Duration
  internal beat(pulse: Int, now: MonotonicTime) -> Duration
  internal close_pulse(pulse: Int)

  // Picks a stripe for a new board or pulse. Those are dealt out from the last, and lanes from the
  // first.
  internal deal_stripe(stripe: Int) -> u32

  // Only tests call this.
  internal census(stripe: Int) -> Census
}

// Whatever changes often is boxed, so that it doesn't share a cache line with the next stripe.
pub locked type Stripe<C: Cargo> {
  layout: Layout,
  maker: UnitId,
  desk: Box<Desk>?,
  roster: Box<Roster>?,
  lanes: List<Box<Lane<C>>> = [],
  has_stopped: Bool = false,
  staff: Staff = Staff.new(),
  boards: BoardTable = BoardTable.new(),
  last_dealt: Size = 0,
  pulses: PulseTable = PulseTable.new(),
}
  // No job waits for a thread that has stopped serving.
  claim if @staff.is_deserted() {
    every lane in @lanes { not lane.has_job() }
  }

  claim every method {
    if old @has_stopped { @has_stopped }
  }

pub type Lanes<C: Cargo> = List<Stripe<C>>

internal fn new<C: Cargo>(thread_count: Size) -> Lanes<C> {
  layout = Layout.new(thread_count)
  List.filled_by(layout.stripe_count, stripe => {
    desk: Box<Desk>? = if stripe < thread_count { Box.of(Desk.new(layout, stripe)) } else { none }
    roster: Box<Roster>? = if stripe == 0 { Box.of(Roster.new()) } else { none }
    Stripe { layout, maker: tasks.current_unit(), desk, roster }
  })
}

pub Stripe<C: Cargo> is Hub<C> {
  fn layout(self, _stripe: Int) -> Layout { @layout }

  fn wake(self, _stripe: Int, key: Notify) uses tasks { key.wake_all() }

  fn stats(self, _stripe: Int) -> Stats {
    Stats {
      open_lanes: @lanes.count(lane => lane.is_open()),
      wakeups: @lanes.sum(lane => lane.wakeups),
    }
  }

  fn stop(edit self, _stripe: Int) -> List<Listener> {
    claim @has_stopped
    claim every lane in @lanes {
      if lane.consumer is some(consumer) { result.has(consumer) }
    }

    claim every board in @boards.boards {
      if board.listener is some(listener) { result.has(listener) }
    }

    @has_stopped = true
    var listeners = @all_listeners()
    if @desk is some(desk) { listeners.push(:task(desk.bells_for(:plain).stopped)) }
    listeners
  }

  fn is_stopped(self, _stripe: Int) -> Bool { @has_stopped }

  fn bells(self, _thread: Int, team: Team) -> Bells { desk_of(@desk).bells_for(team) }

  fn next_run(edit self, _thread: Int, unit: UnitId) -> Run uses tasks {
    desk_of(edit @desk).next_run(unit)
  }

  fn add_server(edit self, _stripe: Int, server: Server) { @staff.add(server) }

  // A run that leaves a thread which is still served has just its own lanes offered again, by
  // `serving.leave`.
  fn remove_server(edit self, _stripe: Int, server: Server) -> List<Listener> uses tasks {
    var listeners = List<Listener>()
    @staff.remove(server)
    if server.team is :run(_) and not @staff.is_deserted() { return listeners }
    for edit lane in @lanes {
      if offer_job(edit lane.value, @staff) is some(consumer) { listeners.push(consumer) }
    }

    listeners
  }

  fn offer_again(edit self, _stripe: Int, at: u32) -> Listener? uses tasks {
    if at >= @lanes.size { return none }
    offer_job(edit @lanes[at].value, @staff)
  }

  fn servers(self, _thread: Int) -> List<Server> {
    desk_of(@desk).servers() + @staff.plain_units.map(unit => Server { unit, team: :plain })
  }

  fn has_unit(self, thread: Int, unit: UnitId) -> Bool {
    (thread == 0 and unit == @maker) or @staff.plain_units.has(unit)
  }

  fn listeners(self, _stripe: Int) -> List<Listener> { @all_listeners() }

  fn sign_in(edit self, _stripe: Int) -> (Notify, EndWake) uses tasks {
    roster_of(edit @roster).sign_in()
  }

  fn sign_out(edit self, _stripe: Int, end_wake: EndWake) uses tasks {
    roster_of(edit @roster).sign_out(end_wake)
  }

  fn adopt_stopped(edit self, _stripe: Int) -> List<UnitId> uses tasks {
    roster_of(edit @roster).adopt_stopped()
  }

  fn forget(edit self, _stripe: Int, unit: UnitId) { roster_of(edit @roster).forget(unit) }

  fn begin_subscriber(edit self, _stripe: Int, run: Run) uses tasks {
    roster_of(edit @roster).begin_subscriber(run)
  }

  fn end_subscriber(edit self, _stripe: Int, run: Run) -> Bool {
    roster_of(edit @roster).end_subscriber(run)
  }

  fn end_subscribers_of(edit self, _stripe: Int, unit: UnitId) -> Bool {
    roster_of(edit @roster).end_subscribers_of(unit)
  }

  fn reserve(edit self, thread: Int, unit: UnitId, team: Team) -> Lease? uses tasks {
    claim (result is none) == (thread >= @layout.thread_count)

    // A key wraps around, so a thread that the hub doesn't have could reach another's desk.
    if thread >= @layout.thread_count { return none }
    desk_of(edit @desk).reserve(unit, team)
  }

  fn release(edit self, _thread: Int, lane: Address) { desk_of(edit @desk).release(lane) }

  fn leases(self, _thread: Int) -> List<Lease> { desk_of(@desk).leases() }

  fn lanes_for(self, _thread: Int, team: Team, known: Size) -> List<Address> {
    desk_of(@desk).lanes_for(team, known)
  }

  fn dismiss(edit self, _thread: Int, run: Run) { desk_of(edit @desk).dismiss(run) }

  fn keys(edit self, _stripe: Int, at: u32) -> Keys uses tasks {
    @add_lanes_through(at)
    @lanes[at].keys
  }

  fn open(
    edit self,
    _stripe: Int,
    lease: Lease,
    consumer: Listener,
    screen: Screen,
    count: Size,
    edit job: C?,
  ) -> Bool uses tasks {
    claim result == (@has_stopped or @staff.is_stranded(screen.team))
    claim wake_worker(@lanes[lease.lane.at].keys.job) called

    @add_lanes_through(lease.lane.at)
    wake_worker(@lanes[lease.lane.at].open(lease, consumer, screen, count, edit job))
    is_stranded = @staff.is_stranded(screen.team)
    if is_stranded { _ = @lanes[lease.lane.at].interrupt() }
    @has_stopped or is_stranded
  }

  fn claim(edit self, _stripe: Int, at: u32, server: Server) -> Job<C>? {
    // A `run` is given no crossing but its own screen's.
    claim if result is some(job) {
      identical(job.screen, (old @lanes)[at].tenancy.screen)
        and (server.team is :plain or server.team == job.screen.team)
    }

    screen = @lanes[at].tenancy.screen
    if not @staff.may_run(server, screen.team) { return none }
    Job { cargo: try @lanes[at].claim(server.unit), screen }
  }

  fn request(edit self, _stripe: Int, at: u32, count: Size) uses tasks {
    claim if (old @lanes)[at].is_starved() { wake_worker(@lanes[at].keys.wake) called }

    if @lanes[at].request(count) is some(producer) { wake_worker(producer) }
  }

  fn collect(edit self, _stripe: Int, at: u32, edit buffer: C?) -> (Size, Collection) {
    claim result.0 == (old @lanes)[at].ready

    // Nobody is told to wait for a hub that has stopped.
    claim if @has_stopped { result.1 is not :more }

    count = @lanes[at].ready
    found = @lanes[at].collect(edit buffer)
    (count, if @has_stopped and found is :more { :interrupted } else { found })
  }

  fn close(edit self, _stripe: Int, at: u32, edit leftovers: C?) -> Closing uses tasks {
    close_lane(edit @lanes[at].value, edit leftovers)
  }

  fn deliver(
    edit self,
    _stripe: Int,
    at: u32,
    count: Size,
    take end: End?,
    edit batch: C?,
  ) -> Delivery? {
    @lanes[at].deliver(count, end, edit batch)
  }

  fn is_abandoned(self, _stripe: Int, at: u32) -> Bool { @lanes[at].is_abandoned() }

  fn open_board(edit self, _stripe: Int, listener: Listener, unit: UnitId) -> u32 {
    @boards.open(listener, unit)
  }

  fn post(edit self, _stripe: Int, at: u32, input: u32) -> Listener? { @boards.post(at, input) }
  fn read_board(edit self, _stripe: Int, at: u32) -> List<u32> { @boards.read(at) }
  fn close_board(edit self, _stripe: Int, at: u32) { @boards.close(at) }

  fn evict(edit self, _stripe: Int, lease: Lease, unit: UnitId) -> Bool uses tasks {
    spec at = lease.lane.at

    // The unit is left with no part in the lane, and a lane that it had no part in isn't touched.
    claim if at < @lanes.size and @lanes[at].tenancy.serial == lease.serial {
      not @lanes[at].involves(unit)
    }

    claim every other in 0..(old @lanes).size {
      (old @lanes)[other].involves(unit) or identical(@lanes[other], (old @lanes)[other])
    }

    // A lane isn't released while that lease is still using it.
    claim if result and at < @lanes.size {
      @lanes[at].tenancy.serial < lease.serial or @lanes[at].is_free()
    }

    // The lease may not have opened its lane yet, or may have ended since it was listed.
    serial = @lanes.get(lease.lane.at)?.tenancy.serial else 0
    if serial != lease.serial { return serial < lease.serial and lease.unit == unit }

    edit lane = @lanes[lease.lane.at].value
    var leftovers: C? = none
    if lane.has_producer() and lane.tenancy.producer == unit { _ = lane.interrupt() }
    if lane.is_open() and lane.tenancy.holder == unit { _ = close_lane(edit lane, edit leftovers) }
    lane.is_free() and lane.tenancy.holder == unit
  }

  fn close_all_of(edit self, _stripe: Int, unit: UnitId) {
    @boards.close_all_of(unit)
    @pulses.close_all_of(unit)
  }

  fn open_pulse(edit self, stripe: Int, unit: UnitId) -> (Int, Notify) uses tasks {
    @pulses.open(@layout, stripe, unit)
  }

  fn read_pulse(edit self, pulse: Int, now: MonotonicTime, limit: Duration) -> Duration uses tasks {
    @pulses.read(pulse, now, limit)
  }

  fn beat(edit self, pulse: Int, now: MonotonicTime) -> Duration { @pulses.beat(pulse, now) }
  fn close_pulse(edit self, pulse: Int) { @pulses.close(pulse) }

  fn deal_stripe(edit self, _stripe: Int) -> u32 {
    @last_dealt = (@last_dealt - 1).floor_mod(@layout.stripe_count)
    u32(@last_dealt)
  }

  fn census(self, _stripe: Int) -> Census {
    Census {
      lanes: @desk?.lane_count() else 0,
      open_boards: @boards.open_count(),
      open_pulses: @pulses.open_count(),
    }
  }
}

// A claim can't name `wake_all` itself.
inline fn wake_worker(key: Notify) { key.wake_all() }

// A waiting job may have been left for a server that has gone. Returns whom to tell if it fails.
fn offer_job<C: Cargo>(edit lane: Lane<C>, staff: Staff) -> Listener? {
  claim if staff.is_stranded(lane.tenancy.screen.team) { not lane.has_job() }

  if not lane.has_job() { return none }
  if staff.is_stranded(lane.tenancy.screen.team) { return lane.interrupt() }
  wake_worker(lane.keys.job)
  none
}

// The producer is woken here, since a caller could be stopped before it got to that.
fn close_lane<C: Cargo>(edit lane: Lane<C>, edit leftovers: C?) -> Closing {
  claim if (old lane).has_producer() { wake_worker(lane.keys.stop) called }

  closing = lane.close(edit leftovers)
  if closing is :interrupt(producer) { wake_worker(producer) }
  closing
}

fn Stripe.all_listeners(self) -> List<Listener> {
  @lanes.filter_map(lane => lane.consumer) + @boards.listeners()
}

fn desk_of(desk: Box<Desk>?) -> edit Desk {
  (desk else panic("a thread is checked before its desk is used")).value
}

fn roster_of(roster: Box<Roster>?) -> edit Roster {
  (roster else panic("the roster is in the first stripe")).value
}

// A lane is made by its worker or by its first consumer, whichever comes first.
fn Stripe.add_lanes_through(edit self, at: u32) {
  while @lanes.size <= at { @lanes.push(Box.of(Lane.new())) }
}
