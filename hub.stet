// The only state that threads share: a lane for each crossing that's in use.
//
// The lanes are spread over stripes, which each have their own lock, so the two ends of a lane
// seldom meet anyone else there.

pub module

import tasks { Notify }
import ./board { Board, Listener }
import ./cargo { Cargo }
import ./demand { End, Failure, Thread }
import ./lane { Closing, Collection, Delivery, Keys, Lane }

// How a lane ends if its thread stops serving it.
internal const interrupted = Failure {
  code: "interrupted",
  message: "the thread that ran this stream was stopped",
}

// `open_lanes` counts the crossings that are in use. `wakeups` counts the times that one side of a
// lane has had to wake the other with items, an end or a request.
pub data Stats { open_lanes: Size, wakeups: Int }

// Where a lane or a board is kept.
internal data Address { stripe: u32, at: u32 }

// The keys that wake a thread when it has a lane with no worker, and when the hub is stopped.
internal data Bells { lane_added: Notify, stopped: Notify }

// Each operation's first argument picks a stripe. A thread's number picks the one with its desk.
pub port Hub<C: Cargo> {
  internal stripe_count(stripe: Int) -> Size
  internal stats(stripe: Int) -> Stats
  internal wake(stripe: Int, key: Notify)

  // Stops one stripe, and returns all who need to hear of it.
  internal stop(stripe: Int) -> List<Listener>
  internal is_stopped(stripe: Int) -> Bool
  internal bells(thread: Int) -> Bells

  // The first stripe lists the calls of `run` whose subscribers are still going. `end_run` returns
  // whether none is left.
  internal begin_run(stripe: Int, run: Notify)
  internal end_run(stripe: Int, run: Notify) -> Bool

  // Takes one of the thread's free lanes, or adds one.
  internal reserve(thread: Int) -> Address
  internal release(thread: Int, lane: Address)
  internal lane_count(thread: Int) -> Size

  // Where the thread's lane with that number is, or will be.
  internal address(thread: Int, number: Size) -> Address

  // These call the methods of Lane. `open` and `request` wake the worker themselves. `open` returns
  // whether the hub has stopped, and `collect` also says how many items it found.
  internal keys(stripe: Int, at: u32) -> Keys

  internal open(stripe: Int, at: u32, consumer: Listener, count: Size, edit job: C?) -> Bool

  internal claim(stripe: Int, at: u32) -> C?
  internal request(stripe: Int, at: u32, count: Size)
  internal collect(stripe: Int, at: u32, edit buffer: C?) -> (Size, Collection)
  internal close(stripe: Int, at: u32, edit leftovers: C?) -> Closing
  internal deliver(stripe: Int, at: u32, count: Size, take end: End?, edit batch: C?) -> Delivery?
  internal is_abandoned(stripe: Int, at: u32) -> Bool

  internal open_board(stripe: Int, listener: Listener) -> u32
  internal post(stripe: Int, at: u32, input: u32) -> Listener?
  internal read_board(stripe: Int, at: u32) -> List<u32>
  internal close_board(stripe: Int, at: u32)
  internal open_board_count(stripe: Int) -> Int

  // Picks a stripe for a new board. Boards are dealt out from the last, and lanes from the first.
  internal place_board(stripe: Int) -> u32
}

// A thread's lanes. The last one to be freed is used first, since it's likeliest to be in a cache.
type Desk { thread: Thread, bells: Bells, lane_count: Size = 0, free: List<Address> = [] }

// Whatever changes often is boxed, so that it doesn't share a cache line with the next stripe.
pub locked type Stripe<C: Cargo> {
  thread_count: Size,
  stripe_count: Size,
  desk: Box<Desk>?,
  lanes: List<Box<Lane<C>>> = [],
  has_stopped: Bool = false,
  runs: Set<Notify> = Set(),
  boards: List<Board> = [],
  free_boards: List<u32> = [],
  last_board_stripe: Size = 0,
}
  // No two merges are given the same board.
  claim every at in @free_boards { at < @boards.size and not @boards[at].is_open() }
  claim every i in 0..@free_boards.size {
    every j in 0..i { @free_boards[i] != @free_boards[j] }
  }

  claim every method {
    if old @has_stopped { @has_stopped }
  }

pub type Lanes<C: Cargo> = List<Stripe<C>>

// More stripes than this would share locks.
const max_locks = 128

internal fn new<C: Cargo>(thread_count: Size) -> Lanes<C> {
  owners = max(thread_count, 1)
  stripe_count = owners * max(max_locks / owners, 1)
  List.filled_by(stripe_count, stripe => {
    var desk: Box<Desk>? = none
    if stripe < thread_count {
      desk = Box.of(Desk {
        thread: stripe,
        bells: Bells { lane_added: Notify.new(), stopped: Notify.new() },
      })
    }

    Stripe { thread_count, stripe_count, desk }
  })
}

pub Stripe<C: Cargo> is Hub<C> {
  fn stripe_count(self, _stripe: Int) -> Size { @stripe_count }

  fn wake(self, _stripe: Int, key: Notify) uses tasks { key.wake_all() }

  fn stats(self, _stripe: Int) -> Stats {
    Stats {
      open_lanes: @lanes.count(lane => lane.is_open()),
      wakeups: @lanes.sum(lane => lane.wakeups),
    }
  }

  fn stop(edit self, _stripe: Int) -> List<Listener> {
    claim @has_stopped
    claim every lane in @lanes {
      if lane.consumer is some(consumer) { result.has(consumer) }
    }

    @has_stopped = true
    var listeners = @lanes.filter_map(lane => lane.consumer)
    if @desk is some(desk) { listeners.push(:task(desk.bells.stopped)) }
    listeners
  }

  fn is_stopped(self, _stripe: Int) -> Bool { @has_stopped }

  fn bells(self, thread: Int) -> Bells { desk_of(@desk, thread).bells }

  fn begin_run(edit self, _stripe: Int, run: Notify) { @runs.add(run) }

  fn end_run(edit self, _stripe: Int, run: Notify) -> Bool {
    @runs.swap_remove(run)
    @runs.is_empty()
  }

  fn reserve(edit self, thread: Int) -> Address uses tasks {
    edit desk = desk_of(edit @desk, thread)
    if desk.free.pop() is some(lane) { return lane }
    number = desk.lane_count
    desk.lane_count += 1
    desk.bells.lane_added.wake_all()
    @locate(thread, number)
  }

  fn release(edit self, thread: Int, lane: Address) { desk_of(edit @desk, thread).free.push(lane) }

  fn lane_count(self, thread: Int) -> Size { desk_of(@desk, thread).lane_count }

  fn address(self, thread: Int, number: Size) -> Address { @locate(thread, number) }

  fn keys(edit self, _stripe: Int, at: u32) -> Keys uses tasks {
    @add_lanes_through(at)
    @lanes[at].keys
  }

  fn open(edit self, _stripe: Int, at: u32, consumer: Listener, count: Size, edit job: C?) -> Bool
      uses tasks {
    claim result == @has_stopped
    claim wake_worker(@lanes[at].keys.wake) called

    @add_lanes_through(at)
    wake_worker(@lanes[at].open(consumer, count, edit job))
    @has_stopped
  }

  fn claim(edit self, _stripe: Int, at: u32) -> C? { @lanes[at].claim() }

  fn request(edit self, _stripe: Int, at: u32, count: Size) uses tasks {
    claim if (old @lanes)[at].is_starved() { wake_worker(@lanes[at].keys.wake) called }

    if @lanes[at].request(count) is some(producer) { wake_worker(producer) }
  }

  fn collect(edit self, _stripe: Int, at: u32, edit buffer: C?) -> (Size, Collection) {
    claim result.0 == (old @lanes)[at].ready

    // Nobody is told to wait for a hub that has stopped.
    claim if @has_stopped { result.1 is not :more }

    count = @lanes[at].ready
    found = @lanes[at].collect(edit buffer)
    (count, if @has_stopped and found is :more { :interrupted } else { found })
  }

  fn close(edit self, _stripe: Int, at: u32, edit leftovers: C?) -> Closing {
    @lanes[at].close(edit leftovers)
  }

  fn deliver(
    edit self,
    _stripe: Int,
    at: u32,
    count: Size,
    take end: End?,
    edit batch: C?,
  ) -> Delivery? {
    @lanes[at].deliver(count, end, edit batch)
  }

  fn is_abandoned(self, _stripe: Int, at: u32) -> Bool { @lanes[at].is_abandoned() }

  fn open_board(edit self, _stripe: Int, listener: Listener) -> u32 {
    claim result >= (old @boards).size or not (old @boards)[result].is_open()
    claim identical(@boards[result], Board.new(listener))
    claim every at in 0..(old @boards).size {
      at == result or identical(@boards[at], (old @boards)[at])
    }

    if @free_boards.pop() is some(at) {
      @boards[at] = Board.new(listener)
      return at
    }

    @boards.push(Board.new(listener))
    u32(@boards.size - 1)
  }

  fn post(edit self, _stripe: Int, at: u32, input: u32) -> Listener? { @boards[at].post(input) }

  fn read_board(edit self, _stripe: Int, at: u32) -> List<u32> { @boards[at].read() }

  fn close_board(edit self, _stripe: Int, at: u32) {
    if not @boards[at].is_open() { panic("a board is closed only once") }
    @boards[at] = Board.new(none)
    @free_boards.push(at)
  }

  fn open_board_count(self, _stripe: Int) -> Int { @boards.size - @free_boards.size }

  fn place_board(edit self, _stripe: Int) -> u32 {
    @last_board_stripe = (@last_board_stripe - 1).floor_mod(@stripe_count)
    u32(@last_board_stripe)
  }
}

// A claim can't name `wake_all` itself.
inline fn wake_worker(key: Notify) { key.wake_all() }

// A key wraps around, so a thread that the hub doesn't have could reach another's desk.
fn desk_of(desk: Box<Desk>?, thread: Thread) -> edit Desk {
  if desk?.thread != thread { panic("a stream names a thread that its hub doesn't have") }
  (desk else panic("it was just found")).value
}

// Each thread has its own stripes. Its lanes begin at the second, to leave its desk's lock free.
fn Stripe.locate(self, thread: Thread, number: Size) -> Address {
  place = (number + 1) * @thread_count + thread
  Address { stripe: u32(place % @stripe_count), at: u32(place / @stripe_count) }
}

// A lane is made by its worker or by its first consumer, whichever comes first.
fn Stripe.add_lanes_through(edit self, at: u32) {
  while @lanes.size <= at { @lanes.push(Box.of(Lane.new())) }
}
