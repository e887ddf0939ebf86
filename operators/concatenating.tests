import tasks
import ../demand { Crossed, Fetched, Range, from_list, from_source, range, unlimited }
import ../helpers {
  Flood, Received, RequestLog, Requests, Script, broken, collect, count_to, run, scripted,
  thread_count,
}
import ../hub { Hub }

with Requests = RequestLog {}

fn count_elsewhere(count: Int) -> Crossed<Range> { range(0, count).on_thread(2, 2) }

// Takes that many seconds to send its number, or to fail if the number is odd.
fn download(seconds: Int) -> Fetched<Script> {
  pause = Duration.from_seconds(seconds)
  scripted([:pause(pause), if seconds % 2 == 0 { :send(seconds) } else { :break_down }])
}

fn stall(_number: Int) -> Fetched<Script> { scripted([:pause(1h)]) }

test "expansions come in order, and the outer failure after them all" {
  stream = from_list([2, 0, 3], broken).on_thread(1, 1).concat_map(count_elsewhere, each(0, 1, 5))
  received = simulate(only: [], () => collect(stream, 2))
  expect received == Received { items: [0, 1, 0, 1, 2], failure: broken }
}

test "a long run of empty expansions doesn't stall" {
  stream = from_list(List.filled(3000, 0) + [1]).concat_map(count_to)
  expect collect(stream, each(1, unlimited)) == Received { items: [0] }
}

test "downloads that are started ahead overlap, and still come in order" {
  (ahead, seconds) = each((0, 120), (1, 100), (2, 60))
  start = Clock.monotonic()
  expect collect(from_list([60, 20, 40]).concat_map(download, ahead)).items == [60, 20, 40]

  // `collect` sleeps for a second at the end.
  expect (Clock.monotonic() - start).seconds() == seconds + 1
}

test "a failure in an expansion that was started ahead waits for its turn" {
  stream = from_list([60, 1, 2]).concat_map(download, ahead: 2)
  expect collect(stream) == Received { items: [60], failure: broken }
}

test "a slow expansion holds back the outer source" {
  stream = from_source(Flood {}, 1, buffer: 64).concat_map(stall, ahead: 3)
  with Hub = stream.hub(thread_count) {
    run(stream, (edit subscription) => {
      subscription.request(unlimited)
      expect tasks.limit_waits(1m, () => subscription.next()) fails tasks.CancelReason.timed_out
      expect Requests.all().sum() == 64 + outer_batch and stream.stats().open_lanes == 1 + 4
    })
  }
}
