// Timeouts under screens that rest or draw between their reads.
import sim
import tasks
import ../demand {
  Concatenated, Crossed, Fetched, Items, Listed, OneOf, Outlet, Progress, Signal, Source, Stream,
  Subscription, Thread, Timed, from_list, from_source, range, unlimited,
}
import ../helpers {
  Script, Timeline, expect_all_released, is_negative, left_of, numbers, open_pulses, run, steady,
  thread_count, while_serving,
}
import ../hub { Hub }

type Way = by_run | by_subscribe | isolated

// A simulation holds up every thread while a screen draws, and not just the screen's.
type Action = next | next_batch | try_next | rest(Duration) | draw(Duration)

// Takes the actions in turn, for that many rounds or until the stream ends. A batch requests
// everything, and any other read requests one item.
fn act<S: Stream of Copy>(
  edit screen: Subscription<S>,
  actions: [Action],
  rounds: Int,
) -> Timeline<S.Item> {
  start = Clock.monotonic()
  var timeline = Timeline<S.Item>()
  for at in 0..rounds * actions.size {
    if screen.is_over { break }
    if screen.outstanding == 0 { screen.request(1) }
    var signals = List<Signal<S.Item>?>()
    match actions[at % actions.size] {
      :next => signals.push(screen.next())
      :try_next => signals.push(screen.try_next())
      :next_batch => {
        screen.request(unlimited)
        match screen.next_batch() else panic("items were requested") {
          :item(batch) => for item in batch { signals.push(:item(item)) }
          :complete => signals.push(:complete)
          :failed(failure) => signals.push(:failed(failure))
        }
      }
      :rest(time) => _ = tasks.sleep(time)
      :draw(time) => sim.block_core(time)
    }

    for signal in signals.filter_map(given => given) {
      timeline.push(((Clock.monotonic() - start).ms(), signal))
    }
  }

  timeline
}

fn show<S: Copy + Stream of Copy>(
  stream: S,
  way: Way,
  actions: [Action],
  rounds: Int = 10_000,
) -> Timeline<S.Item> {
  sim.set_max_delay(0ms)
  with Hub = stream.hub(thread_count) {
    timeline = match way {
      :by_run => run(stream, (edit screen) => act(edit screen, actions, rounds))
      :by_subscribe => while_serving(stream, () => {
        (copy stream).subscribe((edit screen) => act(edit screen, actions, rounds))
      })
      :isolated => while_serving(stream, () => tasks.isolated(() => {
        (copy stream).subscribe((edit screen) => act(edit screen, actions, rounds))
      }))
    }

    expect_all_released(stream)
    expect open_pulses(stream) == 0
    timeline
  }
}

// The items of a stream that has to complete.
fn items_of<T: Copy + Owned>(timeline: Timeline<T>) -> List<T> {
  expect timeline.last() is some((_, :complete))
  timeline.filter_map(((_, signal)) => if signal is :item(item) { item } else { none })
}

// When a stream timed out, if that's all that it did.
fn time_of_timeout<T: Owned>(timeline: Timeline<T>) -> Int? {
  [(ms, :failed(failure))] = timeline else return none
  if failure.code == "timeout" { ms } else { none }
}

// Sleeps for each of `waits` in turn, and then sends its number and completes.
data SlowDownload { number: Int, waits: List<Duration> }

SlowDownload is Items, Source {
  Item = Int

  fn fetch(edit self, edit outlet: Outlet<Int>) -> Progress {
    for time in @waits { _ = tasks.sleep(time) }
    outlet.send(@number)
    :complete
  }
}

fn download(number: Int, time: Duration, thread: Thread) -> Fetched<SlowDownload> {
  from_source(
    SlowDownload { number, waits: if time > 0s { [time] } else { [] } },
    thread,
    buffer: 1,
  )
}

type Search = Timed<Concatenated<Fetched<SlowDownload>, Fetched<SlowDownload>>>

fn lookup_and_download() -> Search {
  download(7, 100ms, 1).concat_map(download(_, 300ms, 1)).timeout(1s)
}

test "a rest doesn't count while a download is waiting to be started" {
  stream = lookup_and_download().merge(from_list([1]))
  expect items_of(show(stream, each(Way.all), [:next, :rest(each(0ms, 500ms, 900ms, 2s))]))
    == [1, 7]
}

fn is_2000(number: Int) -> Bool { number == 2000 }

test "a rest doesn't count while items are waiting to be dropped" {
  stream = range(0, 2001).on_thread(1).filter(is_2000).timeout(100ms).merge(range(-10, 0))
  expect items_of(show(stream, each(Way.all), [:next, :rest(each(30ms, 90ms))])).sorted()
    == numbers(-10, 0) + [2000]
}

fn picture(number: Int, time: Duration) -> Timed<Fetched<SlowDownload>> {
  download(number, time, 0).timeout(100ms)
}

test "drawing doesn't count while a download needs the screen's thread" {
  gallery = range(0, 5).concat_map(picture(_, each(0ms, 10ms)))
  expect items_of(show(gallery, each(Way.all), [:next_batch, :draw(150ms)])) == numbers(0, 5)
}

test "nor does it add up, for a download that needs that thread many times" {
  chunked = from_source(SlowDownload { number: -1, waits: List.filled(50, 1ms) }, 0).timeout(100ms)
  actions: List<Action> = [:try_next, :rest(1ms), :draw(each(20ms, 150ms))]
  expect items_of(show(chunked, each(Way.all), actions)) == [-1]
}

test "polls of a stream that always has work waiting don't time it out" {
  stream = range(0, Int.max_value()).filter(is_negative).timeout(100ms)
  polls: List<Action> = [:try_next, :rest(150ms), :try_next, :rest(120ms), :try_next]
  expect show(stream, each(Way.all), polls, rounds: 1) == []
}

fn stalled(thread: Thread) -> Fetched<SlowDownload> { download(0, 1h, thread) }

test "a stalled source on any thread times out a screen that waits" {
  expect time_of_timeout(show(stalled(each(0, 1)).timeout(100ms), each(Way.all), [:next])) == 100
}

test "a stalled source on another thread times out a screen that only polls" {
  expect time_of_timeout(show(stalled(1).timeout(100ms), each(Way.all), [:try_next, :rest(16ms)]))
    == 112
}

type Wait = Int where 0 <= it <= 12
type Waits = List<Wait> where it.size <= 2
type ThreadNumber = Int where 0 <= it <= 2
type Pause = Int where 1 <= it <= 250
type Move = next | try_next | rest(Pause) | draw(Pause)
type Moves = List<Move> where it.size <= 6

// A step of a search takes up to 24 ms, on a thread that it may reach by way of another.
data Stage { waits: Waits, thread: ThreadNumber, via: ThreadNumber? }

type Staged = OneOf<Fetched<SlowDownload>, Crossed<Fetched<SlowDownload>>>

fn start_stage(number: Int, stage: Stage) -> Staged {
  source =
    from_source(SlowDownload { number, waits: stage.waits.map(ms => 1ms * ms) }, stage.thread, 1)
  if stage.via is some(thread) { :right(source.on_thread(thread)) } else { :left(source) }
}

fn slow_copy(number: Int, time: Duration) -> Fetched<SlowDownload> { download(number, time, 1) }

// What's between a timeout and its screen. The last two stop asking while they wait for others.
type Setting = alone | merged | crossed(ThreadNumber) | zipped(Pause) | expanded(Pause)

test "whatever a screen does between its reads, a search that needs less than its limit is found" (
  stages: [Stage; 3],
  setting: Setting,
  moves: Moves,
  way: Way,
) {
  actions: List<Action> = moves.map(move => match move {
    :next => Action.next
    :try_next => :try_next
    :rest(ms) => :rest(1ms * ms)
    :draw(ms) => :draw(1ms * ms)
  }) + [:next]

  // Drawing holds up every simulated thread, so it's only fair to sources on the screen's.
  has_drawing = moves.any(move => move is :draw(_))
  fair = stages.map(stage => if has_drawing { Stage { ..stage, thread: 0 } } else { stage })
  search = start_stage(7, fair[0])
    .concat_map(start_stage(_, fair[1]))
    .concat_map(start_stage(_, fair[2]))
    .timeout(120ms)
  with_others = search.merge(range(0, 3))
  timeline = match setting {
    :alone => show(search, way, actions)
    :merged => show(with_others, way, actions)
    :crossed(thread) => show(with_others.on_thread(thread, buffer: 1), way, actions)
    :zipped(ms) => {
      ticks = range(0, 9).concat_map(slow_copy(_, 1ms * ms))
      show(with_others.zip(ticks).map(left_of), way, actions)
    }
    :expanded(ms) => show(with_others.concat_map(slow_copy(_, 1ms * ms)), way, actions)
  }

  expect items_of(timeline).has(7)
}

fn time_out<S: Copy + Stream of Copy>(
  stream: S,
  reader: Thread?,
  way: Way,
  actions: [Action],
) -> Int? {
  timed = stream.timeout(100ms)
  if reader is some(thread) {
    time_of_timeout(show(timed.on_thread(thread), way, actions))
  } else {
    time_of_timeout(show(timed, way, actions))
  }
}

test "by any route, a stalled source times out a screen that waits, or polls from another thread" (
  thread: ThreadNumber,
  via: ThreadNumber?,
  reader: ThreadNumber?,
  way: Way,
) {
  source: Staged = if via is some(other) {
    :right(stalled(thread).on_thread(other))
  } else {
    :left(stalled(thread))
  }

  expect time_out(source, reader, way, [:next]) == 100
  if thread != 0 and via != 0 {
    expect time_out(source, reader, way, [:try_next, :rest(16ms)]) == 112
  }
}

fn slow_then_search(
  number: Int,
) -> OneOf<Fetched<SlowDownload>, Concatenated<Search, Listed<Int>>> {
  if number == 0 {
    :left(slow_copy(0, 900ms))
  } else {
    :right(lookup_and_download().concat_map(just))
  }
}

fn just(number: Int) -> Listed<Int> { from_list([number]) }

test "time doesn't count while an operator leaves a stream's work waiting" {
  stream = lookup_and_download().merge(from_list([1]))
  expect items_of(show(stream.concat_map(slow_copy(_, 900ms)), :by_run, [:next])) == [1, 7]
  expect items_of(show(range(0, 2).concat_map(slow_then_search, ahead: 1), :by_run, [:next]))
    == [0, 7]

  // The filter can't get on while the zip asks for nothing.
  filtered = range(0, 2001).on_thread(1).filter(is_2000).timeout(100ms).merge(range(0, 1))
  zipped = filtered.zip(range(0, 2).concat_map(slow_copy(_, 900ms))).map(left_of)
  expect items_of(show(zipped, :by_run, [:next])) == [0, 2000]
  expect items_of(show(filtered.on_thread(2, 1), :by_run, [:try_next, :rest(900ms)])) == [0, 2000]
}

fn beats(gap: Duration) -> Fetched<Script> { steady(List.filled(99, 0), gap) }

test "a screen that keeps reading other items is timed out at the limit" {
  way = each(Way.all)
  for timeline in [
    show(stalled(0).timeout(100ms).merge(beats(7ms)), way, [:next]),
    show(beats(30ms).filter(is_negative).timeout(100ms).merge(beats(7ms)), way, [:next]),
  ] {
    expect time_of_timeout(copy timeline.last_items(1)) == 100
  }
}

test "a source on the screen's thread holds off a timeout only while it's open, and only its own" {
  polls: List<Action> = [:try_next, :draw(16ms)]
  looked_up = download(1, 0s, 0).concat_map(download(_, 1h, 1)).timeout(100ms)
  expect time_of_timeout(show(looked_up, :by_run, [Action.try_next, :rest(16ms)])) == 128
  expect time_of_timeout(show(stalled(1).timeout(100ms).merge(stalled(0)), :by_run, polls)) == 112
}

test "a screen that panics leaves no pulse behind" {
  sim.allow_panics(1)
  stream = stalled(1).timeout(1s)
  with Hub = stream.hub(thread_count) {
    expect tasks.isolated(() => (copy stream).subscribe((edit screen) => {
      if screen.try_next() is none { panic("the screen has a bug") }
    })) fails tasks.StopReport { .. }

    expect stream.stats().open_lanes == 0 and open_pulses(stream) == 0
  }
}
