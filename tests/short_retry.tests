// The short form of retry, which is given a stream in place of a function.
import sim
import tasks
import ../demand {
  Failure, Fetched, Items, Listed, Outlet, Progress, Retried, Source, Stream, from_list,
  from_source, merge_all, range, retry, unlimited,
}
import ../helpers {
  RequestLog, Requests, broken, collect, expect_all_released, numbers, read_until_stopped, run,
  thread_count, timeline,
}
import ../hub { Hub, interrupted }

with Requests = RequestLog {}

const busy = Failure { code: "busy" }

// Logs the milliseconds since `start` at which it's run, and is refused if that's before `opens`.
data Download { items: Deque<Int>, opens: Duration, start: MonotonicTime, has_begun: Bool = false }

Download is Items, Source {
  Item = Int

  fn fetch(edit self, edit outlet: Outlet<Int>) -> Progress fails Failure {
    if not replace(edit @has_begun, true) {
      elapsed = Clock.monotonic() - @start
      Requests.add(elapsed.ms())
      if elapsed < @opens { fail busy }
    }

    while outlet.wanted > 0 and @items.pop_front() is some(item) { outlet.send(item) }
    if @items.is_empty() { :complete } else { :more }
  }
}

fn download(take items: List<Int>, opens: Duration) -> Fetched<Download> {
  from_source(Download { items: Deque.of(items), opens, start: Clock.monotonic() }, 1)
}

fn busy_picture() -> Fetched<Download> { download([7], opens: 250ms) }

test "a download is attempted until its server stops refusing it" {
  expect timeline(busy_picture().retry(5, 100ms, 1s)) == [(300, :item(7)), (300, :complete)]
  expect Requests.all() == [0, 100, 300]
}

test "its failure is passed on once the retries have run out" {
  (max_retries, attempts, end) = each<(Int, List<Int>, Int)>((1, [0, 100], 100), (0, [0], 0))
  expect timeline(busy_picture().retry(max_retries, 100ms, 1s)) == [(end, :failed(busy))]
  expect Requests.all() == attempts
}

fn is_not_busy(failure: Failure) -> Bool { failure != busy }

test "a failure that the test refuses isn't retried" {
  expect timeline(busy_picture().retry(5, 100ms, 1s, is_not_busy)) == [(0, :failed(busy))]
  expect Requests.all() == [0]
}

test "a feed that doesn't fail is run once, and gives only what's requested" {
  sim.set_max_delay(0ms)
  feed = download([1, 2, 3], opens: 0s).retry(5, 100ms, 1s)
  with Hub = feed.hub(thread_count) {
    run(feed, (edit screen) => {
      screen.request(2)
      expect screen.next() == :item(1) and screen.next() == :item(2)
      _ = tasks.sleep(1m)
      expect screen.next() is none
      screen.request(1)
      expect screen.next() == :item(3) and screen.next() == :complete
      _ = tasks.sleep(1m)
      expect_all_released(feed)
    })
  }

  expect Requests.all() == [0]
}

fn is_even(number: Int) -> Bool { number % 2 == 0 }

fn times_ten(number: Int) -> Int { number * 10 }

test "each attempt has all of the stream's operators" {
  search = download(numbers(1, 7), opens: 150ms).filter(is_even).map(times_ten)
  expect timeline(search.retry(unlimited, 100ms, 100ms))
    == [(200, :item(20)), (200, :item(40)), (200, :item(60)), (200, :complete)]
  expect Requests.all() == [0, 100, 200]
}

// Logs its number at each attempt. Picture 3 is refused for the first 50 ms.
data Picture { number: Int, start: MonotonicTime }

Picture is Items, Source {
  Item = Int

  fn fetch(edit self, edit outlet: Outlet<Int>) -> Progress fails Failure {
    Requests.add(@number)
    if @number == 3 and Clock.monotonic() - @start < 50ms { fail busy }
    outlet.send(@number)
    :complete
  }
}

fn picture(number: Int, start: MonotonicTime) -> Retried<Fetched<Picture>> {
  from_source(Picture { number, start }, 1).retry(5, 100ms, 1s)
}

test "a gallery stays in order, and retries only the picture that was refused" {
  expect timeline(range(1, 6).concat_map(picture(_, Clock.monotonic()), ahead: 2)) == [
    (0, :item(1)),
    (0, :item(2)),
    (100, :item(3)),
    (100, :item(4)),
    (100, :item(5)),
    (100, :complete),
  ]

  expect Requests.all().sorted() == [1, 2, 3, 3, 4, 5]
}

fn cancel_after<S: Copy + Stream of Copy>(stream: S, time: Duration) {
  sim.set_max_delay(0ms)
  with Hub = stream.hub(thread_count) {
    run(stream, (edit screen) => {
      screen.request(unlimited)
      expect tasks.limit_waits(time, () => screen.next()) fails tasks.CancelReason.timed_out
      screen.cancel()
      _ = tasks.sleep(1m)
      expect screen.next() is none
      expect_all_released(stream)
    })
  }
}

test "a cancel during a pause leaves no second attempt" {
  stream = busy_picture().retry(5, 100ms, 1s)
  if each(false, true) {
    cancel_after(stream.on_thread(2), 50ms)
  } else {
    cancel_after(stream, 50ms)
  }

  expect Requests.all() == [0]
}

test "stopping the hub during a pause interrupts it, and leaves no second attempt" {
  expect read_until_stopped(busy_picture().retry(5, 100ms, 1s), 50ms)
    == [(50, :failed(interrupted))]
  expect Requests.all() == [0]
}
