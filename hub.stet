// The only state that threads share, and the port by which they reach it.
//
// It's spread over stripes, which each have their own lock, so the two ends of a lane seldom meet
// anyone else there. A stripe has a table each of lanes, boards and pulses, and may have a thread's
// Desk or the hub's Roster. Those keep their own rules, and this module passes each call to one.

pub module

import tasks { EndWake, Notify, UnitId }
import ./attention { Screen }
import ./board { BoardTable, Listener }
import ./cargo { Cargo }
import ./demand { End }
import ./desk { Bells, Desk, Lease }
import ./lane { Closing, Collection, Delivery, Job, Keys }
import ./lane_table { LaneTable }
import ./layout { Address, Layout }
import ./pulse { PulseTable }
import ./roster { Roster }
import ./staff { Run, Server, Team }

// `open_lanes` counts the crossings that are in use. `wakeups` counts the times that one side of a
// lane has had to wake the other with items, an end or a request.
pub data Stats { open_lanes: Size, wakeups: Int }

// What a stripe holds, for tests that look for leaks. `lanes` counts those that the desk has ever
// handed out, if this stripe has one.
internal data Census { lanes: Size, open_boards: Int, open_pulses: Size }

// This has to stay one port, though it serves several parts. An app provides it by name around its
// own call of `cores.each`, so each further port would be another `with` in every app.
//
// Each operation's first argument picks a stripe. A thread's number picks the one with its desk.
pub port Hub<C: Cargo> {
  // The stripe as a whole. `stop` returns all who need to hear of it.
  internal layout(stripe: Int) -> Layout
  internal stats(stripe: Int) -> Stats
  internal stop(stripe: Int) -> List<Listener>
  internal is_stopped(stripe: Int) -> Bool
  internal listeners(stripe: Int) -> List<Listener>
  internal wake(stripe: Int, key: Notify)

  // Picks a stripe for a new board or pulse. Those are dealt out from the last, and lanes from the
  // first.
  internal deal_stripe(stripe: Int) -> u32

  // Closes the boards and pulses that a stopped unit held.
  internal close_all_of(stripe: Int, unit: UnitId)

  // Only tests call this.
  internal census(stripe: Int) -> Census

  // The LaneTable. `open` returns whether the hub has stopped or the job is stranded, and `collect`
  // also says how many items it found.
  internal open(
    stripe: Int,
    lease: Lease,
    consumer: Listener,
    screen: Screen,
    count: Size,
    edit job: C?,
  ) -> Bool

  internal collect(stripe: Int, at: u32, edit buffer: C?) -> (Size, Collection)
  internal close(stripe: Int, at: u32, edit leftovers: C?) -> Closing
  internal deliver(stripe: Int, at: u32, count: Size, take end: End?, edit batch: C?) -> Delivery?
  internal request(stripe: Int, at: u32, count: Size)
  internal keys(stripe: Int, at: u32) -> Keys
  internal claim(stripe: Int, at: u32, server: Server) -> Job<C>?
  internal is_abandoned(stripe: Int, at: u32) -> Bool
  internal add_server(stripe: Int, server: Server)
  internal remove_server(stripe: Int, server: Server) -> List<Listener>
  internal offer_again(stripe: Int, at: u32) -> Listener?
  internal evict(stripe: Int, lease: Lease, unit: UnitId) -> Bool

  // The BoardTable.
  internal open_board(stripe: Int, listener: Listener, unit: UnitId) -> u32
  internal post(stripe: Int, at: u32, input: u32) -> Listener?
  internal read_board(stripe: Int, at: u32) -> List<u32>
  internal close_board(stripe: Int, at: u32)

  // The PulseTable. A pulse's number picks its stripe.
  internal open_pulse(stripe: Int, unit: UnitId) -> (Int, Notify)
  internal read_pulse(pulse: Int, now: MonotonicTime, limit: Duration) -> Duration
  internal beat(pulse: Int, now: MonotonicTime) -> Duration
  internal close_pulse(pulse: Int)

  // The thread's Desk. `reserve` returns none if there's no such thread.
  internal reserve(thread: Int, unit: UnitId, team: Team) -> Lease?
  internal release(thread: Int, lane: Address)
  internal leases(thread: Int) -> List<Lease>
  internal lanes_for(thread: Int, team: Team, known: Size) -> List<Address>
  internal bells(thread: Int, team: Team) -> Bells
  internal next_run(thread: Int, unit: UnitId) -> Run
  internal dismiss(thread: Int, run: Run)

  // The thread's runs that have yet to be dismissed, and its plain calls of `serve`.
  internal servers(thread: Int) -> List<Server>

  // Whether the unit is known to be on that thread, by calling `serve` or having made the hub.
  internal has_unit(thread: Int, unit: UnitId) -> Bool

  // The Roster, which is in the first stripe.
  internal sign_in(stripe: Int) -> (Notify, EndWake)
  internal sign_out(stripe: Int, end_wake: EndWake)
  internal adopt_stopped(stripe: Int) -> List<UnitId>
  internal forget(stripe: Int, unit: UnitId)
  internal begin_subscriber(stripe: Int, run: Run)
  internal end_subscriber(stripe: Int, run: Run) -> Bool
  internal end_subscribers_of(stripe: Int, unit: UnitId) -> Bool
}

// Whatever changes often is boxed, so that it doesn't share a cache line with the next stripe.
pub locked type Stripe<C: Cargo> {
  layout: Layout,
  maker: UnitId,
  desk: Box<Desk>?,
  roster: Box<Roster>?,
  lane_table: LaneTable<C> = LaneTable.new(),
  board_table: BoardTable = BoardTable.new(),
  pulse_table: PulseTable = PulseTable.new(),
  has_stopped: Bool = false,
  last_dealt: Size = 0,
}
  claim every method {
    if old @has_stopped { @has_stopped }
  }

pub type Lanes<C: Cargo> = List<Stripe<C>>

internal fn new<C: Cargo>(thread_count: Size) -> Lanes<C> {
  layout = Layout.new(thread_count)
  List.filled_by(layout.stripe_count, stripe => {
    desk: Box<Desk>? = if stripe < thread_count { Box.of(Desk.new(layout, stripe)) } else { none }
    roster: Box<Roster>? = if stripe == 0 { Box.of(Roster.new()) } else { none }
    Stripe { layout, maker: tasks.current_unit(), desk, roster }
  })
}

internal fn total_stats<C: Cargo>() -> Stats {
  parts = List.filled_by(Hub<C>.layout(0).stripe_count, stripe => Hub<C>.stats(stripe))
  Stats {
    open_lanes: parts.sum(part => Int(part.open_lanes)),
    wakeups: parts.sum(part => part.wakeups),
  }
}

// Where a table's method has claims, the one here claims to call it, so that those hold of the
// port.
pub Stripe<C: Cargo> is Hub<C> {
  fn layout(self, _stripe: Int) -> Layout { @layout }

  fn stats(self, _stripe: Int) -> Stats {
    Stats { open_lanes: @lane_table.open_count(), wakeups: @lane_table.wakeups() }
  }

  fn stop(edit self, _stripe: Int) -> List<Listener> {
    claim @has_stopped
    claim every lane in @lane_table.lanes {
      if lane.consumer is some(consumer) { result.has(consumer) }
    }

    claim every board in @board_table.boards {
      if board.listener is some(listener) { result.has(listener) }
    }

    @has_stopped = true
    var listeners = @all_listeners()
    if @desk is some(desk) { listeners.push(:task(desk.bells_for(:plain).stopped)) }
    listeners
  }

  fn is_stopped(self, _stripe: Int) -> Bool { @has_stopped }

  fn listeners(self, _stripe: Int) -> List<Listener> { @all_listeners() }

  fn wake(self, _stripe: Int, key: Notify) uses tasks { key.wake_all() }

  fn deal_stripe(edit self, _stripe: Int) -> u32 {
    @last_dealt = (@last_dealt - 1).floor_mod(@layout.stripe_count)
    u32(@last_dealt)
  }

  fn close_all_of(edit self, _stripe: Int, unit: UnitId) {
    claim BoardTable.close_all_of(_, unit) called

    @board_table.close_all_of(unit)
    @pulse_table.close_all_of(unit)
  }

  fn census(self, _stripe: Int) -> Census {
    Census {
      lanes: @desk?.lane_count() else 0,
      open_boards: @board_table.open_count(),
      open_pulses: @pulse_table.open_count(),
    }
  }

  // The next four swap a cargo with a lane, which is how a batch crosses without being copied and
  // its buffer gets used again. A smaller unit of work, as in `tasks.isolated`, has memory of its
  // own, so its cargo is copied in and out. That's one job or one buffer's items in each call.

  // allow(repeated-copy): a job is handed over once.
  fn open(
    edit self,
    _stripe: Int,
    lease: Lease,
    consumer: Listener,
    screen: Screen,
    count: Size,
    edit job: C?,
  ) -> Bool uses tasks {
    claim result == (@has_stopped or @lane_table.staff.is_stranded(screen.team))
    claim LaneTable<C>.open(_, lease) called

    is_stranded = @lane_table.open(lease, consumer, screen, count, edit job)
    @has_stopped or is_stranded
  }

  // allow(repeated-copy): the buffer is swapped, and doesn't grow from call to call.
  fn collect(edit self, _stripe: Int, at: u32, edit buffer: C?) -> (Size, Collection) {
    claim result.0 == (old @lane_table).lanes[at].ready

    // Nobody is told to wait for a hub that has stopped.
    claim if @has_stopped { result.1 is not :more }

    count = @lane_table.lanes[at].ready
    found = @lane_table.collect(at, edit buffer)
    (count, if @has_stopped and found is :more { :interrupted } else { found })
  }

  // allow(repeated-copy): a lane's leftovers are handed back once.
  fn close(edit self, _stripe: Int, at: u32, edit leftovers: C?) -> Closing uses tasks {
    @lane_table.close(at, edit leftovers)
  }

  // allow(repeated-copy): the batch is swapped or emptied, and doesn't grow from call to call.
  fn deliver(
    edit self,
    _stripe: Int,
    at: u32,
    count: Size,
    take end: End?,
    edit batch: C?,
  ) -> Delivery? {
    @lane_table.deliver(at, count, end, edit batch)
  }

  fn request(edit self, _stripe: Int, at: u32, count: Size) uses tasks {
    claim LaneTable<C>.request(_, at, count) called

    @lane_table.request(at, count)
  }

  fn keys(edit self, _stripe: Int, at: u32) -> Keys uses tasks { @lane_table.keys(at) }

  fn claim(edit self, _stripe: Int, at: u32, server: Server) -> Job<C>? {
    // A `run` is given no crossing but its own screen's.
    claim if result is some(job) {
      identical(job.screen, (old @lane_table).lanes[at].tenancy.screen)
        and (server.team is :plain or server.team == job.screen.team)
    }

    @lane_table.claim(at, server)
  }

  fn is_abandoned(self, _stripe: Int, at: u32) -> Bool { @lane_table.is_abandoned(at) }

  fn add_server(edit self, _stripe: Int, server: Server) { @lane_table.add_server(server) }

  fn remove_server(edit self, _stripe: Int, server: Server) -> List<Listener> uses tasks {
    @lane_table.remove_server(server)
  }

  fn offer_again(edit self, _stripe: Int, at: u32) -> Listener? uses tasks {
    @lane_table.offer_again(at)
  }

  fn evict(edit self, _stripe: Int, lease: Lease, unit: UnitId) -> Bool uses tasks {
    claim LaneTable<C>.evict(_, lease, unit) returned result

    @lane_table.evict(lease, unit)
  }

  fn open_board(edit self, _stripe: Int, listener: Listener, unit: UnitId) -> u32 {
    claim BoardTable.open(_, listener, unit) returned result

    @board_table.open(listener, unit)
  }

  fn post(edit self, _stripe: Int, at: u32, input: u32) -> Listener? {
    @board_table.post(at, input)
  }

  fn read_board(edit self, _stripe: Int, at: u32) -> List<u32> { @board_table.read(at) }

  fn close_board(edit self, _stripe: Int, at: u32) { @board_table.close(at) }

  fn open_pulse(edit self, stripe: Int, unit: UnitId) -> (Int, Notify) uses tasks {
    @pulse_table.open(@layout, stripe, unit)
  }

  fn read_pulse(edit self, pulse: Int, now: MonotonicTime, limit: Duration) -> Duration uses tasks {
    @pulse_table.read(pulse, now, limit)
  }

  fn beat(edit self, pulse: Int, now: MonotonicTime) -> Duration { @pulse_table.beat(pulse, now) }

  fn close_pulse(edit self, pulse: Int) { @pulse_table.close(pulse) }

  fn reserve(edit self, thread: Int, unit: UnitId, team: Team) -> Lease? uses tasks {
    claim (result is none) == (thread >= @layout.thread_count)

    // A key wraps around, so a thread that the hub doesn't have could reach another's desk.
    if thread >= @layout.thread_count { return none }
    desk_of(edit @desk).reserve(unit, team)
  }

  fn release(edit self, _thread: Int, lane: Address) { desk_of(edit @desk).release(lane) }

  fn leases(self, _thread: Int) -> List<Lease> { desk_of(@desk).leases() }

  fn lanes_for(self, _thread: Int, team: Team, known: Size) -> List<Address> {
    desk_of(@desk).lanes_for(team, known)
  }

  fn bells(self, _thread: Int, team: Team) -> Bells { desk_of(@desk).bells_for(team) }

  fn next_run(edit self, _thread: Int, unit: UnitId) -> Run uses tasks {
    desk_of(edit @desk).next_run(unit)
  }

  fn dismiss(edit self, _thread: Int, run: Run) { desk_of(edit @desk).dismiss(run) }

  fn servers(self, _thread: Int) -> List<Server> {
    desk_of(@desk).servers()
      + @lane_table.staff.plain_units.map(unit => Server { unit, team: :plain })
  }

  fn has_unit(self, thread: Int, unit: UnitId) -> Bool {
    (thread == 0 and unit == @maker) or @lane_table.staff.plain_units.has(unit)
  }

  fn sign_in(edit self, _stripe: Int) -> (Notify, EndWake) uses tasks {
    roster_of(edit @roster).sign_in()
  }

  fn sign_out(edit self, _stripe: Int, end_wake: EndWake) uses tasks {
    roster_of(edit @roster).sign_out(end_wake)
  }

  fn adopt_stopped(edit self, _stripe: Int) -> List<UnitId> uses tasks {
    roster_of(edit @roster).adopt_stopped()
  }

  fn forget(edit self, _stripe: Int, unit: UnitId) { roster_of(edit @roster).forget(unit) }

  fn begin_subscriber(edit self, _stripe: Int, run: Run) uses tasks {
    roster_of(edit @roster).begin_subscriber(run)
  }

  fn end_subscriber(edit self, _stripe: Int, run: Run) -> Bool {
    roster_of(edit @roster).end_subscriber(run)
  }

  fn end_subscribers_of(edit self, _stripe: Int, unit: UnitId) -> Bool {
    roster_of(edit @roster).end_subscribers_of(unit)
  }
}

fn Stripe.all_listeners(self) -> List<Listener> {
  @lane_table.listeners() + @board_table.listeners()
}

fn desk_of(desk: Box<Desk>?) -> edit Desk {
  (desk else panic("a thread is checked before its desk is used")).value
}

fn roster_of(roster: Box<Roster>?) -> edit Roster {
  (roster else panic("the roster is in the first stripe")).value
}
