// The two ends of a crossing between threads.
//
// The consumer requests a buffer's worth of items when it starts, and afterward only as many as it
// has passed on. So the items in the lane and at both of its ends never add up to more than that.
import hint
import tasks { Notify }
import ../buffers { Backlog }
import ../cargo { Cargo, Link, relay }
import ../demand { BatchSize, Emit, End, Items, Status, Stream, Thread }
import ../hub { Call, LaneId, Reply, interrupted }
import ../input { Input }

// A stream, on its way to the thread that will run it.
type Producer<S: Stream> { input: Input<S>, buffer: BatchSize }

type Stage<S: Stream> = unstarted(Thread, Box<Producer<S>>) | running(LaneId) | closed

pub type Crossed<S: Stream> {
  stage: Stage<S>,
  buffer: BatchSize,
  // The items that have been collected from the lane, and then the end if that came with them.
  collected: Backlog<S.Item> = Backlog.of([]),
  end: End? = none,
  // How many items have been passed on since the last request.
  passed_on: Size = 0,
}

// `upstream` is for the crossings inside S.
pub type Parcel<S: Stream> = job(Box<Producer<S>>) | items(List<S.Item>) | upstream(S.Cargo)

pub fn Crossed.new(take stream: S, thread: Thread, buffer: BatchSize) -> Crossed<S> {
  producer = Producer { input: Input.new(stream), buffer }
  Crossed { stage: :unstarted(thread, Box.of(producer)), buffer }
}

// Each side works in halves of the buffer, so that one half can be filled while the other is read.
fn half(buffer: BatchSize) -> BatchSize { buffer.ceil_div(2) }

pub Crossed<S: Stream> is Items, Stream {
  Item = S.Item
  Cargo = Parcel<S>

  inline fn pull(edit self, wanted: Size, emit: Emit<S.Item>, link: Link<Parcel<S>>) -> Status {
    if @collected.is_empty() { @collect(link) }
    count = @collected.pass_on(wanted, emit)
    @passed_on += count
    if @passed_on * 2 >= @buffer { @replenish(link) }
    if @collected.is_empty() and take @end.take() is some(end) { return :ended(end) }
    if count > 0 { :ready } else { :waiting }
  }

  fn cancel(edit self, link: Link<Parcel<S>>) {
    if take replace(edit @stage, :closed) is :running(lane) { _ = send(link, :close(lane), none) }
  }
}

fn Crossed.start(edit self, link: Link<Parcel<S>>) -> LaneId {
  :unstarted(thread, producer) =
    take replace(edit @stage, :closed) else panic("a canceled stream isn't pulled")
  :opened(lane) = send(link, :open(thread), :job(producer)) else panic("a lane always opens")
  _ = send(link, :request(lane, @buffer), none)
  @stage = :running(lane)
  lane
}

fn Crossed.collect(edit self, link: Link<Parcel<S>>) {
  hint.no_inline()
  lane = if @stage is :running(id) { id } else { @start(link) }
  var items = @collected.take_room()
  :collected(end) = take exchange(link, :collect(lane), edit items)
    else panic("the hub answers a collect with the lane's end")
  @collected = Backlog.of(items)
  @end = end
}

fn Crossed.replenish(edit self, link: Link<Parcel<S>>) {
  hint.no_inline()
  if @end is none and @stage is :running(lane) { _ = send(link, :request(lane, @passed_on), none) }
  @passed_on = 0
}

pub Parcel<S: Stream> is Cargo {
  fn absorb(edit self, edit later: Parcel<S>) {
    if edit self is :items(to) and edit later is :items(from) {
      from.reverse()
      while take from.pop() is some(item) { to.push(item) }
    } else if edit self is :upstream(to) and edit later is :upstream(from) {
      to.absorb(edit from)
    } else {
      panic("a lane's batches all have the same type")
    }
  }

  fn produce(edit self, lane: LaneId, wake: Notify, link: Link<Parcel<S>>) uses tasks {
    match edit self {
      :job(producer) => producer.run(lane, wake, link)
      :upstream(inner) =>
        inner.produce(lane, wake, (call, edit cargo) => call_upstream(link, call, edit cargo))
      :items(_) => panic("a worker claims only jobs")
    }
  }
}

// Pulls and delivers until the stream ends, the lane is closed or the task is canceled.
fn Producer.run(edit self, lane: LaneId, wake: Notify, link: Link<Parcel<S>>) {
  var batch = List<S.Item>(), owed: Size? = 0
  while owed is some(count) and tasks.yield_now() {
    owed = wake.watch(watch => {
      wanted = min(count, half(@buffer))
      status =
        @input.fill(wanted, edit batch, (call, edit cargo) => call_upstream(link, call, edit cargo))

      // A source whose wait was cut short may wrongly think that it has finished.
      if tasks.is_canceled() { return count }

      is_idle = batch.is_empty() and status is :waiting
      :owed(now) =
        exchange(link, :deliver(lane, batch.size, @input.end), edit batch) else return none
      if @input.end is not none { return none }
      if is_idle and (wanted > 0 or now == 0) { _ = watch.wait() }
      now
    })
  }

  @input.cancel((call, edit cargo) => call_upstream(link, call, edit cargo))

  // The task was canceled. If the consumer is still there, it mustn't be left waiting.
  if owed is not none {
    _ = send(link, :deliver(lane, 0, :failed(Box.of(interrupted))), none)
  }
}

fn send<S: Stream>(link: Link<Parcel<S>>, take call: Call, take parcel: Parcel<S>?) -> Reply {
  var cargo = parcel
  link(call, edit cargo)
}

// Lends `buffer` to the hub, which may swap it for another or keep it.
fn exchange<S: Stream>(link: Link<Parcel<S>>, take call: Call, edit buffer: List<S.Item>) -> Reply {
  var cargo: Parcel<S>? = :items(buffer.take())
  reply = link(call, edit cargo)
  if take cargo is some(:items(returned)) { buffer = returned }
  reply
}

fn call_upstream<S: Stream>(link: Link<Parcel<S>>, take call: Call, edit cargo: S.Cargo?) -> Reply {
  relay(
    link,
    call,
    edit cargo,
    inner => :upstream(inner),
    parcel => {
      :upstream(inner) = take parcel else panic("a lane's cargo keeps its type")
      inner
    },
  )
}
