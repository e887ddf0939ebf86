// The only state that threads share: a lane for each crossing that's in use.
//
// A lane has one consumer and one producer, which are tasks. The consumer opens the lane with a job
// for some thread, and a worker on that thread claims the job and becomes the producer. Requests go
// one way and batches of items go the other. A side is woken only if it has found nothing to do.

pub module

import tasks { Notify }
import ./cargo { Cargo }
import ./demand { End, Failure, Thread }

// An id is never used twice, so a producer can't mistake a new lane for its own closed one.
internal type LaneId = distinct Int

// A call from either end of a lane. Each comes with a cargo, which the hub may exchange.
//
// - `open`: the cargo is a job for that thread.
// - `request`: the producer may deliver that many more items.
// - `collect`: the cargo is an empty buffer, which is swapped for the delivered items, if any.
// - `close`: the cargo is set to whatever the lane held, so that it's dropped outside the lock.
// - `deliver`: the cargo holds that many items, and comes back empty or as none.
internal type Call =
  | open(Thread)
  | request(LaneId, Size)
  | collect(LaneId)
  | close(LaneId)
  | deliver(LaneId, Size, End?)

// `owed` answers a delivery with the number of items that have been requested and not delivered.
internal type Reply = done | opened(LaneId) | collected(End?) | owed(Size) | closed

// The keys that wake a worker when its lane has new requests, and when its lane is closed.
internal data Worker { wake: Notify, stop: Notify }

internal data Job<C> { lane: LaneId, cargo: C }

// The keys that wake a thread when it has a job for an idle worker, when it has too few workers,
// and when the hub is stopped.
internal data Bells { job_posted: Notify, short_of_workers: Notify, stopped: Notify }

// How a lane ends if its thread stops serving it.
internal const interrupted = Failure {
  code: "interrupted",
  message: "the thread that ran this stream was stopped",
}

// `open_lanes` counts the crossings that are in use. `wakeups` counts the times that one side of a
// lane has had to wake the other with items, an end or a request.
pub data Stats { open_lanes: Size, wakeups: Int }

pub port Hub<C: Cargo> {
  internal call(caller: Notify, take call: Call, edit cargo: C?) -> Reply
  internal is_open(lane: LaneId) -> Bool
  internal stop()
  internal is_stopped() -> Bool
  internal bells(thread: Thread) -> Bells

  // Counts `count` more idle workers and returns true, if the thread has more jobs than those.
  internal hire(thread: Thread, count: Size) -> Bool

  // Gives the thread's oldest job to an idle worker.
  internal claim(thread: Thread, worker: Worker) -> Job<C>?

  // Records that a worker has finished its job, or with -1 that an idle one has quit.
  internal add_idle(thread: Thread, change: Int)
  internal stats() -> Stats
}

type Lane<C: Cargo> {
  thread: Thread,
  consumer: Notify,
  producer: Worker? = none,
  // The job until it's claimed, and after that a buffer that holds `ready` items.
  cargo: C?,
  ready: Size = 0,
  owed: Size = 0,
  end: End? = none,
  is_consumer_waiting: Bool = false,
  is_producer_waiting: Bool = false,
}

// One thread's jobs and workers.
type Desk { bells: Bells, unclaimed: Deque<LaneId> = Deque(), idle_workers: Size = 0 }

pub locked type Lanes<C: Cargo> {
  desks: List<Desk>,
  lanes: Map<LaneId, Lane<C>> = Map(),
  next_id: LaneId = 0,
  wakeups: Int = 0,
  has_stopped: Bool = false,
}

internal fn Lanes.new(thread_count: Size) -> Lanes<C> {
  desks = List.filled_by(thread_count, _ => {
    Desk {
      bells: Bells {
        job_posted: Notify.new(),
        short_of_workers: Notify.new(),
        stopped: Notify.new(),
      },
    }
  })

  Lanes { desks }
}

pub Lanes<C: Cargo> is Hub<C> {
  fn call(edit self, caller: Notify, take call: Call, edit cargo: C?) -> Reply uses tasks {
    match take call {
      :open(thread) => :opened(@open(caller, thread, cargo.take()))
      :request(id, count) => {
        @request(id, count)
        :done
      }
      :collect(id) => :collected(@collect(id, edit cargo))
      :close(id) => {
        cargo = @close(id)
        :done
      }
      :deliver(id, count, end) => @deliver(id, count, end, edit cargo)
    }
  }

  fn is_open(self, lane: LaneId) -> Bool { @lanes.has(lane) }

  fn stop(edit self) uses tasks {
    @has_stopped = true
    for desk in @desks { desk.bells.stopped.wake_all() }
    for _, lane in @lanes { lane.consumer.wake_all() }
  }

  fn is_stopped(self) -> Bool { @has_stopped }

  fn bells(self, thread: Thread) -> Bells { @desks[thread].bells }

  fn hire(edit self, thread: Thread, count: Size) -> Bool {
    edit desk = @desks[thread]
    if not desk.is_short_of_workers() { return false }
    desk.idle_workers += count
    true
  }

  fn claim(edit self, thread: Thread, worker: Worker) -> Job<C>? uses tasks {
    edit desk = @desks[thread]
    id = try desk.unclaimed.pop_front()
    desk.idle_workers -= 1

    // Two quick wakes may both have gone to this worker.
    if not desk.unclaimed.is_empty() { desk.ring() }

    edit lane = @lanes.get(id) else panic("closing a lane withdraws its job")
    lane.producer = worker
    Job { lane: id, cargo: lane.cargo.take() else panic("an unclaimed lane holds its job") }
  }

  fn add_idle(edit self, thread: Thread, change: Int) { @desks[thread].idle_workers += change }

  fn stats(self) -> Stats { Stats { open_lanes: @lanes.size, wakeups: @wakeups } }
}

fn Desk.is_short_of_workers(self) -> Bool { @unclaimed.size > @idle_workers }

// Has somebody come for the unclaimed jobs.
fn Desk.ring(self) {
  if @idle_workers > 0 { @bells.job_posted.wake_one() }
  if @is_short_of_workers() { @bells.short_of_workers.wake_one() }
}

fn Lanes.open(edit self, consumer: Notify, thread: Thread, take job: C?) -> LaneId {
  edit desk = @desks.get(thread) else panic("a stream names a thread that its hub doesn't have")
  id = @next_id
  @next_id += 1
  @lanes[id] = Lane { thread, consumer, cargo: job }
  desk.unclaimed.push_back(id)
  desk.ring()
  id
}

fn Lanes.request(edit self, id: LaneId, count: Size) {
  edit lane = @lanes.get(id) else panic("only its consumer closes a lane")
  lane.owed += count
  if lane.is_producer_waiting and lane.producer is some(producer) {
    lane.is_producer_waiting = false
    producer.wake.wake_all()
    @wakeups += 1
  }
}

// The end is returned with the last items, since it's recorded only after they were delivered.
fn Lanes.collect(edit self, id: LaneId, edit buffer: C?) -> End? {
  edit lane = @lanes.get(id) else panic("only its consumer closes a lane")
  lane.is_consumer_waiting = lane.ready == 0
  if lane.ready > 0 { swap(edit lane.cargo, edit buffer) }
  lane.ready = 0
  if @has_stopped and lane.end is none { :failed(Box.of(interrupted)) } else { lane.end }
}

fn Lanes.close(edit self, id: LaneId) -> C? {
  var lane = @lanes.swap_remove(id) else panic("a lane is closed once")
  if lane.producer is some(producer) {
    if lane.end is none { producer.stop.wake_all() }
  } else {
    @desks[lane.thread].withdraw(id)
  }

  lane.cargo.take()
}

fn Desk.withdraw(edit self, id: LaneId) {
  for at in 0..@unclaimed.size {
    if @unclaimed[at] == id {
      @unclaimed.remove(at)
      return
    }
  }
}

fn Lanes.deliver(edit self, id: LaneId, count: Size, take end: End?, edit batch: C?) -> Reply {
  edit lane = @lanes.get(id) else return :closed
  if count > 0 { lane.store(count, edit batch) }
  lane.end = end
  lane.is_producer_waiting = lane.owed == 0 and lane.end is none
  if lane.is_consumer_waiting and (count > 0 or lane.end is not none) {
    lane.is_consumer_waiting = false
    lane.consumer.wake_all()
    @wakeups += 1
  }

  :owed(lane.owed)
}

// If the consumer has kept up, the buffers are swapped and no item is moved.
fn Lane.store(edit self, count: Size, edit batch: C?) {
  require count <= @owed

  if @ready > 0 and edit @cargo is some(earlier) and edit batch is some(later) {
    earlier.absorb(edit later)
  } else {
    swap(edit @cargo, edit batch)
  }

  @ready += count
  @owed -= count
}
