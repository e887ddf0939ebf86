// The two ends of a crossing between threads.
//
// The consumer requests a buffer's worth of items when it starts, and afterward only as many as it
// has passed on. So the items in the lane and at both of its ends never add up to more than that.
import tasks { Notify }
import ../budget { Budget }
import ../buffers { Backlog, move_all }
import ../calls { Call, HubCall, Reply, ask_hub, ask_reader }
import ../cargo { Cargo, Link, relay }
import ../demand { BatchSize, Emit, End, Items, Sift, Status, Stream, Thread }
import ../faults { failed_with, interrupted }
import ../input { Input }
import ../layout { Address }
import ../pacer { Pacer }

// A stream, on its way to the thread that will run it.
type Producer<S: Stream> { input: Input<S>, buffer: BatchSize }

type Stage<S: Stream> = unstarted(Box<Producer<S>>) | running(Address) | closed

pub type Crossed<S: Stream> {
  stage: Stage<S>,
  thread: Thread,
  buffer: BatchSize,
  // The items that have been collected from the lane, and then the end if that came with them.
  collected: Backlog<S.Item> = Backlog.of([]),
  end: End? = none,
  // Those that a map or a filter has finished with. They go back at the next collect, since the
  // thread that allocated an item can free it several times faster.
  spent: List<S.Item> = [],
  // How many items have been passed on since the last request.
  passed_on: Size = 0,
}

// `upstream` is for the crossings inside S.
pub type Parcel<S: Stream> = job(Box<Producer<S>>) | items(List<S.Item>) | upstream(S.Cargo)

pub fn Crossed.new(take stream: S, thread: Thread, buffer: BatchSize) -> Crossed<S> {
  claim result.unrequested() == buffer and result.buffer_size() == buffer

  producer = Producer { input: Input.new(stream), buffer }
  Crossed { stage: :unstarted(Box.of(producer)), thread, buffer }
}

// Each side works in halves of the buffer, so that one half can be filled while the other is read.
fn half(buffer: BatchSize) -> BatchSize { buffer.ceil_div(2) }

pub Crossed<S: Stream> is Items, Stream {
  Item = S.Item
  Cargo = Parcel<S>

  inline fn pull(
    edit self,
    wanted: Size,
    edit budget: Budget,
    emit: Emit<S.Item>,
    link: Link<Parcel<S>>,
  ) -> Status {
    @sift(wanted, edit budget, item => {
      emit(item)
      none
    }, link)
  }

  inline fn sift(
    edit self,
    wanted: Size,
    edit budget: Budget,
    sift: Sift<S.Item>,
    link: Link<Parcel<S>>,
  ) -> Status {
    if @collected.is_empty() { @collect(link) }
    count = @collected.pass_on(wanted, item => {
      if take sift(item) is some(spent) { @spent.push(spent) }
    })

    @passed_on += count
    if @passed_on * 2 >= @buffer { @replenish(link) }
    if @collected.is_empty() and take @end.take() is some(end) { return :ended(end) }
    if count > 0 { :ready } else { :waiting }
  }

  inline fn has_spare(self) -> Bool { @collected.size() > 1 and (@passed_on + 1) * 2 < @buffer }

  inline fn take_spare(edit self) -> S.Item {
    @passed_on += 1
    @collected.pop()
  }

  fn cancel(edit self, link: Link<Parcel<S>>) {
    // Its owner may keep it for long after this.
    claim @spent.is_empty() and @collected.is_empty()

    @spent = []
    @collected = Backlog.of([])
    if take replace(edit @stage, :closed) is :running(lane) {
      _ = ask_hub(link, :close(@thread, lane))
    }
  }
}

// A new lane has nothing to collect yet.
fn Crossed.start(edit self, link: Link<Parcel<S>>) {
  :unstarted(producer) =
    take replace(edit @stage, :closed) else panic("a canceled stream isn't pulled")
  var job: Parcel<S>? = :job(producer)
  match link(:hub(:open(@thread, @buffer, none)), edit job) {
    :opened(lane, has_stopped) => {
      @stage = :running(lane)
      if has_stopped { @end = failed_with(interrupted) }
    }
    :no_such_thread => @end = :failed(Box.of(:missing_thread))
    else => panic("a lane opens on any thread that the hub has")
  }
}

fn Crossed.collect(edit self, link: Link<Parcel<S>>) {
  // Spent items can't pile up here.
  claim if old @stage is :running(_) { @spent.is_empty() }

  :running(lane) = @stage else return @start(link)
  var items = @collected.take_room()
  if not @spent.is_empty() { swap(edit items, edit @spent) }
  :collected(count, found) = take exchange(link, :collect(@thread, lane), edit items)
    else panic("the hub answers a collect with what follows its items")
  items.truncate(count)
  @collected = Backlog.of(items)
  match take found {
    :more => {}
    :interrupted => @end = failed_with(interrupted)
    :ended(end) => {
      @stage = :closed
      @end = end
    }
  }
}

fn Crossed.replenish(edit self, link: Link<Parcel<S>>) {
  if @end is none and @stage is :running(lane) { _ = ask_hub(link, :request(lane, @passed_on)) }
  @passed_on = 0
}

pub Parcel<S: Stream> is Cargo {
  fn absorb(edit self, edit later: Parcel<S>) {
    if edit self is :items(to) and edit later is :items(from) {
      move_all(edit from, edit to)
    } else if edit self is :upstream(to) and edit later is :upstream(from) {
      to.absorb(edit from)
    } else {
      panic("a lane's batches all have the same type")
    }
  }

  fn produce(edit self, lane: Address, wake: Notify, link: Link<Parcel<S>>) uses tasks {
    match edit self {
      :job(producer) => producer.run(lane, wake, link)
      :upstream(inner) =>
        inner.produce(lane, wake, (call, edit cargo) => call_upstream(link, call, edit cargo))
      :items(_) => panic("a worker claims only jobs")
    }
  }

  inline fn now() -> MonotonicTime? { S.Cargo.now() }
  inline fn has_timer() -> Bool { S.Cargo.has_timer() }
  inline fn depth() -> Int { S.Cargo.depth() + 1 }
}

// Pulls and delivers until the stream ends, the lane is closed or the task is canceled.
fn Producer.run(edit self, lane: Address, wake: Notify, link: Link<Parcel<S>>) {
  has_finished = @pump(lane, wake, link)
  @input.cancel((call, edit cargo) => call_upstream(link, call, edit cargo))

  // The task was canceled. If the consumer is still there, it mustn't be left waiting.
  if not has_finished {
    _ = ask_hub(link, :deliver(lane, 0, failed_with(interrupted)))
  }
}

// Returns false if it's the task's cancel that stopped it.
inline fn Producer.pump(edit self, lane: Address, wake: Notify, link: Link<Parcel<S>>) -> Bool {
  var batch = List<S.Item>(), owed: Size = @buffer, pacer = Pacer.new()
  most = half(@buffer)
  while not tasks.is_canceled() {
    wanted = min(owed, most)
    _ = ask_reader(link, :ring_alarms)
    var budget = Budget.new()
    status = @input.fill(
      wanted,
      edit budget,
      edit batch,
      (call, edit cargo) => call_upstream(link, call, edit cargo),
    )

    // A source whose wait was cut short may wrongly think that it has finished.
    if tasks.is_canceled() { return false }

    count = batch.size
    if count == 0 and status is not :ended(_) {
      // A pull that's left waiting hasn't let other tasks run, and with nothing owed, nor has this
      // loop since its last delivery. So a wake from upstream or for a request can't be missed.
      if status is :waiting { _ = wake.wait(time_to_alarm(link)) }
      if not pacer.tick() { return false }
    }

    :owed(now) = exchange(link, :deliver(lane, count, @input.end), edit batch) else return true
    if @input.end is not none { return true }
    owed = now
    batch.clear()
    if count > 0 and owed > 0 and not pacer.tick() { return false }
  }

  false
}

fn time_to_alarm<S: Stream>(link: Link<Parcel<S>>) -> Duration {
  :time_left(time) = ask_reader(link, :time_to_alarm) else panic("a reader knows its alarms")
  time
}

// Lends `buffer` to the hub, which may swap it for another or keep it.
inline fn exchange<S: Stream>(
  link: Link<Parcel<S>>,
  take call: HubCall,
  edit buffer: List<S.Item>,
) -> Reply {
  var cargo: Parcel<S>? = :items(buffer.take())
  reply = link(:hub(call), edit cargo)
  if take cargo is some(:items(returned)) { buffer = returned }
  reply
}

inline fn call_upstream<S: Stream>(
  link: Link<Parcel<S>>,
  take call: Call,
  edit cargo: S.Cargo?,
) -> Reply {
  relay(
    link,
    call,
    edit cargo,
    inner => :upstream(inner),
    parcel => {
      :upstream(inner) = take parcel else panic("a lane's cargo keeps its type")
      inner
    },
  )
}

// What proofs/crossing.stet needs to see.
pub spec fn Crossed.buffer_size(self) -> Int { @buffer }
pub spec fn Crossed.expects_more(self) -> Bool { @stage is :running(_) and @end is none }

// The room in the buffer that it hasn't yet asked the producer to fill.
pub spec fn Crossed.unrequested(self) -> Int {
  @passed_on + if @stage is :unstarted(_) { @buffer } else { 0 }
}
