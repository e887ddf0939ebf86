import tasks
import ../demand { Failure, Outlet, Progress, from_source, unlimited }
import ../helpers {
  Flood, Received, RequestLog, Requests, broken, collect, run, scripted, thread_count,
}
import ../hub { Hub }

with Requests = RequestLog {}

test "a source's items come out in order, and then its failure" {
  stream = scripted([:send(1), :pause(1s), :send(2), :break_down, :send(3)], each(0, 1))
  received = simulate(only: [], () => collect(stream, 1))
  expect received == Received { items: [1, 2], failure: broken }
}

data LastWords {}

LastWords is Items, Source {
  Item = Int

  fn fetch(edit self, edit outlet: Outlet<Int>) -> Progress fails Failure {
    outlet.send(7)
    fail broken
  }
}

test "items that were sent by a fetch that fails come before the failure" {
  expect collect(from_source(LastWords {}, 1)) == Received { items: [7], failure: broken }
}

test "a fast source stays a buffer ahead of a slow subscriber, and is asked in batches" {
  stream = from_source(Flood {}, 1, buffer: 8)
  with Hub = stream.hub(thread_count) {
    run(stream, (edit screen) => {
      for shown in 1..=20 {
        screen.request(1)
        expect screen.next() == :item(shown - 1)
        _ = tasks.sleep(1s)
        expect Requests.all() == List.filled(2 + shown / 4, 4)
      }
    })
  }
}

test "an item isn't held up by its source's next wait, and a deadline loses nothing" {
  stream = scripted([:send(1), :pause(1h), :send(2)])
  with Hub = stream.hub(thread_count) {
    run(stream, (edit subscription) => {
      subscription.request(unlimited)
      expect tasks.limit_waits(1m, () => subscription.next()) == :item(1)
      expect tasks.limit_waits(1m, () => subscription.next()) fails tasks.CancelReason.timed_out
      expect subscription.next() == :item(2)
      expect subscription.next() == :complete
    })
  }
}

// Sleeps for an hour, logs how many seconds it really slept, and then says that it has finished.
data Sleeper {}

Sleeper is Items, Source {
  Item = Int

  fn fetch(edit self, edit _outlet: Outlet<Int>) -> Progress {
    start = Clock.monotonic()
    _ = tasks.sleep(1h)
    Requests.add((Clock.monotonic() - start).seconds())
    :complete
  }
}

test "canceling interrupts a source's wait" {
  stream = from_source(Sleeper {}, each(0, 1))
  with Hub = stream.hub(thread_count) {
    run(stream, (edit subscription) => {
      _ = subscription.try_next()
      _ = tasks.sleep(10.5s)
      subscription.cancel()
      _ = tasks.sleep(1s)
      expect Requests.all() == [10]
    })
  }
}

test "a source that was interrupted doesn't seem to have completed" {
  stream = from_source(Sleeper {}, 0)
  with Hub = stream.hub(threads: 1) {
    (signal, _) = tasks.all(
      () => stream.subscribe((edit subscription) => {
        subscription.request(1)
        subscription.next()
      }),
      () => tasks.limit_waits(1m, () => stream.serve(0)),
    )

    expect signal is some(:failed(Failure { code: "interrupted", .. }))
  }
}

// Sends one item in each fetch, and never waits.
data Drip {}

Drip is Items, Source {
  Item = Int

  fn fetch(edit self, edit outlet: Outlet<Int>) -> Progress {
    Requests.add(1)
    outlet.send(0)
    :more
  }
}

test "a source that never waits shares its thread before its buffer is full" {
  stream = from_source(Drip {}, 0, buffer: 100_000)
  with Hub = stream.hub(threads: 1) {
    stream.run(0, (edit screen) => {
      screen.request(1)
      expect screen.next() == :item(0) and Requests.all().size < 100_000
    })
  }
}
