// The short form of retry, which is given a stream in place of a function.
import sim
import tasks
import ../demand {
  Failure, Fetched, Items, Listed, Outlet, Progress, Rerun, Source, Stream, from_list, from_source,
  range, retry, unlimited,
}
import ../faults { interrupted }
import ../helpers {
  Received, RequestLog, Requests, Timeline, broken, collect, expect_all_released, is_negative,
  left_of, numbers, read_all, read_timed, read_until_stopped, run, scripted, thread_count, timeline,
  while_serving, zero,
}
import ../hub { Hub }

with Requests = RequestLog {}

const busy = Failure { code: "busy" }

// Logs the milliseconds since `start` at which it's run, and is refused if that's before `opens`.
data BusyDownload {
  items: Deque<Int>,
  opens: Duration,
  start: MonotonicTime,
  has_begun: Bool = false,
}

BusyDownload is Items, Source {
  Item = Int

  fn fetch(edit self, edit outlet: Outlet<Int>) -> Progress fails Failure {
    if not replace(edit @has_begun, true) {
      elapsed = Clock.monotonic() - @start
      Requests.add(elapsed.ms())
      if elapsed < @opens { fail busy }
    }

    while outlet.wanted > 0 and @items.pop_front() is some(item) { outlet.send(item) }
    if @items.is_empty() { :complete } else { :more }
  }
}

fn download(take items: List<Int>, opens: Duration) -> Fetched<BusyDownload> {
  from_source(BusyDownload { items: Deque.of(items), opens, start: Clock.monotonic() }, 1)
}

fn busy_picture() -> Fetched<BusyDownload> { download([7], opens: 250ms) }

test "a download is attempted until its server stops refusing it" {
  expect timeline(busy_picture().retry(5, 100ms, 1s)) == [(300, :item(7)), (300, :complete)]
  expect Requests.all() == [0, 100, 300]
}

test "its failure is passed on once the retries have run out" {
  (max_retries, attempts, end) = each<(Int, List<Int>, Int)>((1, [0, 100], 100), (0, [0], 0))
  expect timeline(busy_picture().retry(max_retries, 100ms, 1s)) == [(end, :failed(busy))]
  expect Requests.all() == attempts
}

fn is_not_busy(failure: Failure) -> Bool { failure != busy }

test "a failure that the test refuses isn't retried" {
  expect timeline(busy_picture().retry(5, 100ms, 1s, is_not_busy)) == [(0, :failed(busy))]
  expect Requests.all() == [0]
}

test "a feed that doesn't fail is run once, and gives only what's requested" {
  sim.set_max_delay(0ms)
  feed = download([1, 2, 3], opens: 0s).retry(5, 100ms, 1s)
  with Hub = feed.hub(thread_count) {
    run(feed, (edit screen) => {
      screen.request(2)
      expect screen.next() == :item(1) and screen.next() == :item(2)
      _ = tasks.sleep(1m)
      expect screen.next() is none
      screen.request(1)
      expect screen.next() == :item(3) and screen.next() == :complete
      _ = tasks.sleep(1m)
      expect_all_released(feed)
    })
  }

  expect Requests.all() == [0]
}

fn is_even(number: Int) -> Bool { number % 2 == 0 }

fn times_ten(number: Int) -> Int { number * 10 }

test "each attempt has all of the stream's operators" {
  search = download(numbers(1, 7), opens: 150ms).filter(is_even).map(times_ten)
  expect timeline(search.retry(unlimited, 100ms, 100ms))
    == [(200, :item(20)), (200, :item(40)), (200, :item(60)), (200, :complete)]
  expect Requests.all() == [0, 100, 200]
}

// Logs its number at each attempt. Picture 3 is refused for the first 50 ms.
data Picture { number: Int, start: MonotonicTime }

Picture is Items, Source {
  Item = Int

  fn fetch(edit self, edit outlet: Outlet<Int>) -> Progress fails Failure {
    Requests.add(@number)
    if @number == 3 and Clock.monotonic() - @start < 50ms { fail busy }
    outlet.send(@number)
    :complete
  }
}

fn picture(number: Int, start: MonotonicTime) -> Rerun<Fetched<Picture>> {
  from_source(Picture { number, start }, 1).retry(5, 100ms, 1s)
}

test "a gallery stays in order, and retries only the picture that was refused" {
  expect timeline(range(1, 6).concat_map(picture(_, Clock.monotonic()), ahead: 2)) == [
    (0, :item(1)),
    (0, :item(2)),
    (100, :item(3)),
    (100, :item(4)),
    (100, :item(5)),
    (100, :complete),
  ]

  expect Requests.all().sorted() == [1, 2, 3, 3, 4, 5]
}

fn cancel_after<S: Copy + Stream of Copy>(stream: S, time: Duration) {
  sim.set_max_delay(0ms)
  with Hub = stream.hub(thread_count) {
    run(stream, (edit screen) => {
      screen.request(unlimited)
      expect tasks.limit_waits(time, () => screen.next()) fails tasks.CancelReason.timed_out
      screen.cancel()
      _ = tasks.sleep(1m)
      expect screen.next() is none
      expect_all_released(stream)
    })
  }
}

test "a cancel during a pause leaves no second attempt" {
  stream = busy_picture().retry(5, 100ms, 1s)
  if each(false, true) {
    cancel_after(stream.on_thread(2), 50ms)
  } else {
    cancel_after(stream, 50ms)
  }

  expect Requests.all() == [0]
}

test "stopping the hub during a pause interrupts it, and leaves no second attempt" {
  expect read_until_stopped(busy_picture().retry(5, 100ms, 1s), 50ms)
    == [(50, :failed(interrupted))]
  expect Requests.all() == [0]
}

test "a switch during a pause leaves no second attempt" {
  queries = scripted([:send(3), :pause(20ms), :send(4), :pause(1s)])
  expect timeline(queries.switch_map(picture(_, Clock.monotonic())))
    == [(20, :item(4)), (1020, :complete)]
  expect Requests.all() == [3, 4]
}

// Logs each of its runs, and then sends 1 and 2 and fails.
data Partial { start: MonotonicTime, sent: Int = 0 }

Partial is Items, Source {
  Item = Int

  fn fetch(edit self, edit outlet: Outlet<Int>) -> Progress fails Failure {
    if @sent == 0 { Requests.add((Clock.monotonic() - @start).ms()) }
    if @sent == 2 { fail broken }
    @sent += 1
    outlet.send(@sent)
    :more
  }
}

fn partial() -> Fetched<Partial> {
  from_source(Partial { start: Clock.monotonic() }, 1, buffer: 1)
}

// A feed that's repeated forever ends this at its fifth item.
fn at_most_five<S: Copy + Stream of Copy>(stream: S) -> Timeline<S.Item> {
  timeline(stream.zip(range(0, 5)).map(left_of<S.Item>))
}

fn is_never_asked(_failure: Failure) -> Bool { panic("the test shouldn't be called") }

test "a failure after an item is passed on, without a call of the test" {
  expect at_most_five(partial().retry(1, 100ms, 100ms, is_never_asked))
    == [(0, :item(1)), (0, :item(2)), (0, :failed(broken))]
  expect Requests.all() == [0]
}

test "a failure after an item reaches the fallback" {
  expect at_most_five(partial().retry(1, 100ms, 100ms).fallback(zero))
    == [(0, :item(1)), (0, :item(2)), (0, :item(0)), (0, :complete)]

  stalling = scripted([:send(1), :pause(1h)]).timeout(100ms)
  expect at_most_five(stalling.retry(3, 100ms, 100ms).fallback(zero))
    == [(0, :item(1)), (100, :item(0)), (100, :complete)]
}

test "items that are dropped before the retry don't stop it" {
  expect timeline(partial().filter(is_negative).retry(1, 100ms, 100ms)) == [(100, :failed(broken))]
  expect Requests.all() == [0, 100]
}

test "a stream that's interrupted isn't retried" {
  expect collect(from_list([1], interrupted).retry(unlimited, 0s, 0s))
    == Received { items: [1], failure: interrupted }
}

test "a retry inside another has all of its retries and pauses again at each outer attempt" {
  expect timeline(download([7], opens: 1h).retry(2, 10ms, 1s).retry(1, 100ms, 1s))
    == [(160, :failed(busy))]
  expect Requests.all() == [0, 10, 30, 130, 140, 160]
}

fn mirror(attempt: Int, _passed_on: Int) -> Listed<Int> {
  if attempt == 1 { from_list([], broken) } else { from_list([attempt]) }
}

test "the two forms can be merged" {
  expect timeline(retry(mirror, 1, 100ms, 1s).merge(from_list([1]).retry(1, 100ms, 1s)))
    == [(0, :item(1)), (100, :item(2)), (100, :complete)]
}

// It can be copied, but a Path has no `==`.
type Saved { file: Path, download: BusyDownload }

Saved is Items, Source {
  Item = Int

  fn fetch(edit self, edit outlet: Outlet<Int>) -> Progress fails Failure {
    @download.fetch(edit outlet)
  }
}

test "a source that can't be compared can be retried" {
  download = BusyDownload { items: Deque.of([7]), opens: 50ms, start: Clock.monotonic() }
  stream = from_source(Saved { file: "7.png", download }, 1).retry(1, 100ms, 1s)
  expect timeline(stream.on_thread(2)) == [(100, :item(7)), (100, :complete)]
}

unique type OneOff {}

OneOff is Items, Source {
  Item = Int

  fn fetch(edit self, edit outlet: Outlet<Int>) -> Progress {
    outlet.send(7)
    :complete
  }
}

fn one_off(_attempt: Int, _passed_on: Int) -> Fetched<OneOff> { from_source(OneOff {}, 1) }

test "the other form still takes a source that can't be copied" {
  stream = retry(one_off, 1, 0s, 0s)
  with Hub = stream.hub(thread_count) {
    while_serving(stream, () => {
      expect retry(one_off, 1, 0s, 0s).subscribe((edit screen) => read_all(edit screen))
        == Received { items: [7] }
    })
  }
}

test "screens that share a stream at once each have their own attempts" {
  sim.set_max_delay(0ms)
  stream = busy_picture().retry(2, 100ms, 1s)
  with Hub = stream.hub(thread_count) {
    simulate(only: [], () => while_serving(stream, () => {
      tasks.each_index(3, _ => {
        expect (copy stream).subscribe((edit screen) => read_timed(edit screen))
          == [(300, :item(7)), (300, :complete)]
      })

      _ = tasks.sleep(1s)
      expect_all_released(stream)
    }))
  }

  expect Requests.all() == [0, 0, 0, 100, 100, 100, 300, 300, 300]
}
