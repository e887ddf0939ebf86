import sim
import tasks
import ../demand {
  Fetched, Listed, OneOf, Outlet, Progress, Retried, Source, from_list, from_source, merge_all,
  retry, unlimited,
}
import ../helpers {
  Received, RequestLog, Requests, broken, collect, expect_all_released, numbers, read_until_stopped,
  run, scripted, thread_count, timeline, while_serving,
}
import ../hub { Hub }

with Requests = RequestLog {}

// Sends the next three of the numbers 1 to 10, and then fails unless it has sent the last. Each
// comes with what its attempt was told.
fn resumed_feed(attempt: Int, passed_on: Int) -> Listed<(Int, Int, Int)> {
  items = numbers(passed_on + 1, min(passed_on + 4, 11)).map(number => (number, attempt, passed_on))
  from_list(items, if passed_on + 3 < 10 { broken } else { none })
}

test "a feed resumes after the items passed on, and each of them starts the retries afresh" {
  feed = retry(resumed_feed, 1, 100ms, 1s)
  signals = if each(false, true) { timeline(feed.on_thread(1)) } else { timeline(feed) }
  expect signals == [
    (0, :item((1, 1, 0))),
    (0, :item((2, 1, 0))),
    (0, :item((3, 1, 0))),
    (100, :item((4, 2, 3))),
    (100, :item((5, 2, 3))),
    (100, :item((6, 2, 3))),
    (200, :item((7, 3, 6))),
    (200, :item((8, 3, 6))),
    (200, :item((9, 3, 6))),
    (300, :item((10, 4, 9))),
    (300, :complete),
  ]
}

test "with no retries, the first failure is passed on" {
  expect collect(retry(resumed_feed, 0, 100ms, 1s), each(1, unlimited))
    == Received { items: [(1, 1, 0), (2, 1, 0), (3, 1, 0)], failure: broken }
}

test "a merge reads on if an attempt's last item used up the request" {
  expect collect(merge_all([retry(resumed_feed, 1, 0s, 0s)]), 1).items.map(item => item.0)
    == numbers(1, 11)
}

// Logs the milliseconds since `start`, and fails at once.
data Refusal { attempt: Int, start: MonotonicTime }

Refusal is Items, Source {
  Item = Int

  fn fetch(edit self, edit _outlet: Outlet<Int>) -> Progress fails Failure {
    Requests.add((Clock.monotonic() - @start).ms())
    fail error(@attempt)
  }
}

fn error(attempt: Int) -> Failure { Failure { code: "e{attempt}", message: "it was refused" } }

fn refused(attempt: Int, _passed_on: Int, start: MonotonicTime) -> Fetched<Refusal> {
  from_source(Refusal { attempt, start }, 1)
}

fn is_not(failure: Failure, code: Str) -> Bool { failure.code != code }

test "pauses double up to the longest, and the last failure is passed on at once" {
  expect timeline(retry(refused(_, _, Clock.monotonic()), 4, 100ms, 300ms))
    == [(900, :failed(error(5)))]
  expect Requests.all() == [0, 100, 300, 600, 900]
}

test "a failure that the test refuses is passed on at once" {
  expect timeline(retry(refused(_, _, Clock.monotonic()), 4, 100ms, 300ms, is_not(_, "e2")))
    == [(100, :failed(error(2)))]
}

fn failing(attempt: Int, _passed_on: Int) -> Listed<Int> { from_list([], error(attempt)) }

test "even the first pause is no longer than the longest, and a negative time counts as 0" {
  (first, longest, total) = each((1s, 30ms, 90), (-1s, 1s, 0), (1s, -1s, 0), (-forever, forever, 0))
  expect timeline(retry(failing, 3, first, longest)) == [(total, :failed(error(4)))]
}

test "pauses can double for as long as there's time" {
  var backoff = Backoff { max_retries: unlimited, first_pause: 1us, longest_pause: forever }
  pauses = List.filled_by(200, _ => backoff.next_pause() else -1s)
  expect pauses.is_sorted() and pauses[10] == 1024us and pauses[199] == forever
}

fn failing_with(_attempt: Int, _passed_on: Int, failure: Failure) -> Listed<Int> {
  from_list([1], failure)
}

test "an attempt that's interrupted isn't retried" {
  failure = each(interrupted, Failure { code: "interrupted" })
  expect collect(retry(failing_with(_, _, failure), unlimited, 0s, 0s))
    == Received { items: [1], failure }
}

// Only its first attempt may be made.
fn failed_search(attempt: Int, _passed_on: Int) -> Listed<Text> {
  if attempt > 1 { panic("no further attempt should be made") }
  from_list([], broken)
}

fn search(query: Int) -> OneOf<Retried<Listed<Text>>, Listed<Text>> {
  if query == 1 {
    :left(retry(failed_search, 1, 200ms, 1s))
  } else {
    :right(from_list<Text>(["b1", "b2"]))
  }
}

test "a switch to a newer source ends a pause" {
  results = scripted([:send(1), :pause(100ms), :send(2)]).switch_map(search)
  signals = if each(false, true) { timeline(results.on_thread(2)) } else { timeline(results) }
  expect signals == [(100, :item("b1")), (100, :item("b2")), (100, :complete)]
}

test "a cancel ends a pause behind a crossing" {
  stream = search(1).on_thread(1)
  with Hub = stream.hub(thread_count) {
    run(stream, (edit screen) => {
      screen.request(1)
      expect tasks.limit_waits(100ms, () => screen.next()) fails tasks.CancelReason.timed_out
      screen.cancel()
      _ = tasks.sleep(1m)
      expect_all_released(stream)
    })
  }
}

fn refuse(_failure: Failure) -> Listed<Text> { panic("no fallback should be made") }

test "stopping the hub ends a pause at once, and no fallback is made" {
  stream = search(1).fallback(refuse)
  signals = match each("here", "merged", "crossed") {
    "here" => read_until_stopped(stream, 100ms)
    "merged" => read_until_stopped(merge_all([merge_all([stream, stream])]), 100ms)
    else => read_until_stopped(stream.on_thread(1), 100ms)
  }

  expect signals == [(100, :failed(interrupted))]
}

test "a hub that has stopped ends even a pause of 0" {
  stream = retry(failing, unlimited, 0s, 0s)
  with Hub = stream.hub(1) {
    stream.stop()
    expect stream.subscribe((edit screen) => screen.try_next()) == :failed(interrupted)
  }
}

test "a screen that panics during a pause leaves nothing open" {
  sim.allow_panics(1)
  stream = search(1)
  with Hub = stream.hub(thread_count) {
    while_serving(stream, () => {
      expect tasks.isolated(() => stream.subscribe((edit screen) => {
        if screen.try_next() is none { panic("the screen has a bug") }
      })) fails tasks.StopReport { .. }

      _ = tasks.sleep(1s)
      expect_all_released(stream)
    })
  }
}

test "endless attempts with no pause don't hold up a read" {
  sim.set_max_delay(0ms)
  stream = retry(failing, unlimited, 0s, 0s)
  with Hub = stream.hub(1) {
    stream.subscribe((edit screen) => {
      screen.request(1)
      expect screen.try_next() is none
      start = Clock.monotonic()
      expect tasks.limit_waits(50ms, () => screen.next()) fails tasks.CancelReason.timed_out
      expect Clock.monotonic() - start < 100ms
    })
  }
}
