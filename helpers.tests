import cores
import sim
import tasks
import ./alarms { Alarm }
import ./attention { Look }
import ./calls { Call, Reply }
import ./cargo { Cargo }
import ./demand {
  BatchSize, Failure, Fetched, GraphCargo, Items, Listed, Outlet, Progress, Range, Signal, Source,
  Stream, Subscription, Thread, default_buffer, from_list, from_source, range, unlimited,
}
import ./hub { Census, Hub }
import ./layout { Address }
import ./staff { Team }

pub const broken = Failure { code: "broken" }

// What a subscriber saw. `failure` is none if the stream completed.
pub data Received<T> { items: List<T>, failure: Failure? = none }

// Reads a subscription to its end, requesting `page` items at a time.
pub fn read_all<S: Stream>(
  edit subscription: Subscription<S>,
  page: BatchSize = unlimited,
) -> Received<S.Item> {
  var items = List<S.Item>(), requested = Int(subscription.outstanding)
  loop {
    subscription.request(page)
    requested += page
    while take subscription.next() is some(signal) {
      match take signal {
        :item(item) => items.push(item)
        :complete => return Received { items }
        :failed(failure) => return Received { items, failure }
      }

      expect items.size <= requested
    }

    expect items.size == requested
  }
}

// Brings a result out of `cores.each`.
port Outcome<R: Copy + Owned> {
  put(take result: R)
  get() -> R?
}

locked type Slot<R: Copy + Owned> { result: R? = none }

Slot<R: Copy + Owned> is Outcome<R> {
  fn put(edit self, take result: R) { @result = result }
  fn get(self) -> R? { @result }
}

pub const thread_count = 3

// Runs a stream as an app would, and returns its subscriber's result.
pub fn run<S: Copy + Stream, R: Copy + Owned, E: Copy>(
  stream: S,
  subscriber: concurrent fn(edit Subscription<S>) -> R fails E,
) -> R fails E {
  with Outcome = Slot<R> {} {
    cores.each(thread_count, thread => stream.run(thread, (edit subscription) => {
      Outcome<R>.put(subscriber(edit subscription))
    }))

    Outcome<R>.get() else panic("thread 0 has run the subscriber")
  }
}

// What each stripe holds, in the hub of that type of stream.
fn census<S: Stream>(_stream: S) -> List<Census> {
  List.filled_by(Hub<GraphCargo<S>>.layout(0).stripe_count, at => Hub<GraphCargo<S>>.census(at))
}

// How many merges and pauses have a board.
pub fn open_boards<S: Stream>(stream: S) -> Int { census(stream).sum(part => part.open_boards) }

pub fn open_pulses<S: Stream>(stream: S) -> Int {
  census(stream).sum(part => Int(part.open_pulses))
}

// Runs a stream, and expects it to leave no lane or board open.
pub fn collect<S: Copy + Stream of Copy>(
  stream: S,
  page: BatchSize = unlimited,
) -> Received<S.Item> {
  with Hub = stream.hub(thread_count) {
    run(stream, (edit subscription) => {
      received = read_all(edit subscription, page)
      expect subscription.next() is none
      _ = tasks.sleep(1s)
      expect stream.stats().open_lanes == 0 and open_boards(stream) == 0
      received
    })
  }
}

// The signals of a stream, each with the milliseconds from the first read until it came.
pub type Timeline<T> = List<(Int, Signal<T>)>

// Requests everything, and keeps reading until the end.
pub fn read_timed<S: Stream>(edit subscription: Subscription<S>) -> Timeline<S.Item> {
  start = Clock.monotonic()
  var timeline = Timeline<S.Item>()
  subscription.request(unlimited)
  while take subscription.next() is some(signal) {
    timeline.push(((Clock.monotonic() - start).ms(), signal))
  }

  timeline
}

// Runs a stream with no task ever late, and expects it to leave no lane or board open.
pub fn timeline<S: Copy + Stream of Copy>(stream: S) -> Timeline<S.Item> {
  sim.set_max_delay(0ms)
  with Hub = stream.hub(thread_count) {
    run(stream, (edit subscription) => {
      signals = read_timed(edit subscription)
      _ = tasks.sleep(1s)
      expect stream.stats().open_lanes == 0 and open_boards(stream) == 0
      signals
    })
  }
}

// Like `timeline`, but the hub is stopped at `stop_at`.
pub fn read_until_stopped<S: Copy + Stream of Copy>(
  stream: S,
  stop_at: Duration,
) -> Timeline<S.Item> {
  sim.set_max_delay(0ms)
  with Hub = stream.hub(thread_count) {
    run(stream, (edit screen) => {
      (signals, _) = tasks.all(
        () => read_timed(edit screen),
        () => {
          _ = tasks.sleep(stop_at)
          stream.stop()
        },
      )

      _ = tasks.sleep(1s)
      expect_all_released(stream)
      signals
    })
  }
}

// Stands in for a hub that never has news, and whose clock stands still.
pub fn answer_quietly<C>(take call: Call, edit _cargo: C?) -> Reply {
  match call {
    :hub(:open_board(_)) => :board(Address { stripe: 0, at: 0 })
    :reader(:read_clock) => :time(MonotonicTime.distant_past())
    :reader(:look(_, _)) => :looked(Look { now: MonotonicTime.distant_past() })
    :reader(:set_alarm(due, _)) => :alarm(Alarm { due, serial: 0 })
    else => :posted([])
  }
}

pub fn numbers(start: Int, end: Int) -> List<Int> { List.filled_by(end - start, i => start + i) }

// Small functions for operators to call.
pub fn is_negative(number: Int) -> Bool { number < 0 }
pub fn is_odd(number: Int) -> Bool { number % 2 == 1 }
pub fn is_multiple(number: Int, of: Int) -> Bool { number % of == 0 }
pub fn doubled(number: Int) -> Int { number * 2 }
pub fn left_of<T: Copy + Owned>(pair: (T, Int)) -> T { pair.0 }
pub fn empty(_number: Int) -> Range { range(0, 0) }
pub fn count_to(count: Int) -> Range { range(0, count) }
pub fn zero(_failure: Failure) -> Listed<Int> { from_list([0]) }

// A source's next step: to send a number, to sleep, or to fail with `broken`.
pub type Step = send(Int) | pause(Duration) | break_down

// A source that takes one step in each fetch, and completes when it has none left.
pub data Script { steps: Deque<Step> }

pub Script is Items, Source {
  Item = Int

  fn fetch(edit self, edit outlet: Outlet<Int>) -> Progress fails Failure {
    step = @steps.pop_front() else return :complete
    match step {
      :send(number) => outlet.send(number)
      :pause(time) => _ = tasks.sleep(time)
      :break_down => fail broken
    }

    :more
  }
}

pub fn scripted(
  take steps: List<Step>,
  thread: Thread = 1,
  buffer: BatchSize = default_buffer,
) -> Fetched<Script> {
  from_source(Script { steps: Deque.of(steps) }, thread, buffer)
}

// A feed that waits for `gap` before each of its items, and then completes.
pub fn steady(
  items: [Int],
  gap: Duration,
  thread: Thread = 1,
  buffer: BatchSize = default_buffer,
) -> Fetched<Script> {
  scripted(items.flat_map(item => [Step.pause(gap), :send(item)]), thread, buffer)
}

// Records how many items each fetch of a Flood was asked for.
pub locked port Requests = RequestLog { add, all }

pub data RequestLog { sizes: List<Int> = [] }

pub fn RequestLog.add(edit self, size: Int) { @sizes.push(size) }

pub fn RequestLog.all(self) -> List<Int> { @sizes }

// A source that counts up forever, as fast as it's allowed to.
pub data Flood { next: Int = 0 }

pub Flood is Items, Source {
  Item = Int

  fn fetch(edit self, edit outlet: Outlet<Int>) -> Progress {
    Requests.add(outlet.wanted)
    while outlet.wanted > 0 {
      outlet.send(@next)
      @next += 1
    }

    :more
  }
}

// Serves the stream's hub while `work` runs on thread 0, and then stops it and returns the result.
pub fn while_serving<S: Stream, R: Copy + Owned, E: Copy>(
  stream: S,
  work: concurrent fn() -> R fails E,
) -> R fails E {
  with Outcome = Slot<R> {} {
    cores.each(thread_count, thread => {
      if thread > 0 { return stream.serve(thread) }
      tasks.cancel_when(() => Outcome<R>.put(work()), () => stream.serve(0)) catch failure {
        stream.stop()
        fail failure
      }

      stream.stop()
    })

    Outcome<R>.get() else panic("thread 0 has done the work")
  }
}

pub fn reserve<C: Cargo>(thread: Thread, team: Team = :plain) -> Address {
  Hub<C>.reserve(thread, tasks.current_unit(), team)?.lane else panic("the hub has that thread")
}

// Expects nothing to be open, and each lane that was ever used to have been released just once.
pub fn expect_all_released<S: Stream>(stream: S) {
  // The boards come first, since `stats` would clean up if no janitor had.
  expect open_boards(stream) == 0 and stream.stats().open_lanes == 0
  for thread in 0..thread_count {
    count = Hub<GraphCargo<S>>.census(thread).lanes

    // A run that's still going has its own lanes set aside.
    var lanes = List<Address>()
    for server in Hub<GraphCargo<S>>.servers(thread) {
      if server.team is :plain { continue }
      for _ in Hub<GraphCargo<S>>.lanes_for(thread, server.team, 0) {
        lanes.push(reserve<GraphCargo<S>>(thread, server.team))
      }
    }

    while lanes.size <= count { lanes.push(reserve<GraphCargo<S>>(thread)) }
    expect Set.of(lanes).size == count + 1 and Hub<GraphCargo<S>>.census(thread).lanes == count + 1
    for lane in lanes { Hub<GraphCargo<S>>.release(thread, lane) }
  }
}

// A limit stops a unit that owns a cleanup just at a call of the hub, which is the worst place.
pub unique type Footprint {} cleanup Requests.add(0)

pub fn Footprint.new() -> Footprint { Footprint {} }
