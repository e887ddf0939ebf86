// Screens that name a thread which their hub doesn't have.
import cores
import sim
import tasks { StopReport }
import ../demand { Crossed, Fetched, Stream, Thread, merge_all, range, unlimited }
import ../helpers {
  Received, RequestLog, Requests, Script, expect_all_released, read_all, scripted, thread_count,
  while_serving, zero,
}
import ../hub { Hub }

fn slow_seven(thread: Thread) -> Fetched<Script> { scripted([:pause(100ms), :send(7)], thread) }

// Returns none if a panic stopped the screen.
fn read_isolated<S: Copy + Stream of Copy>(stream: S) -> Received<S.Item>? {
  tasks.isolated(
    () => (copy stream).subscribe((edit screen) => read_all(edit screen))
  ) catch StopReport(report) {
    expect report.reason == :panic
    return none
  }
}

test "a screen that names a missing thread is stopped, and another completes" {
  sim.allow_panics(1)
  stream = slow_seven(1)
  with Hub = stream.hub(threads: 2) {
    cores.each(2, thread => {
      if thread == 1 { return stream.serve(1) }
      (good, bad) = tasks.all(() => read_isolated(stream), () => read_isolated(slow_seven(2)))
      expect good == Received { items: [7] } and bad is none and stream.stats().open_lanes == 0
      stream.stop()
    })
  }
}

fn from_own_thread(number: Int) -> Fetched<Script> { scripted([:send(number)], number) }

test "behind a crossing, the items before a missing thread come first, and no end follows"
    with Requests = RequestLog {} {
  sim.allow_panics(1)
  stream = scripted([:send(1), :send(2)]).concat_map(from_own_thread).on_thread(1)
  with Hub = stream.hub(threads: 2) {
    cores.each(2, thread => {
      if thread == 1 { return stream.serve(1) }
      expect tasks.isolated(() => (copy stream).subscribe((edit screen) => {
        screen.request(unlimited)
        while screen.next() is some(signal) {
          Requests.add(if signal is :item(number) { number } else { -1 })
        }
      })) fails StopReport { reason: :panic, .. }

      stream.stop()
    })

    expect Requests.all() == [1] and stream.stats().open_lanes == 0
  }
}

type ThreadNumber = Int where 0 <= it <= 4
type Route = [ThreadNumber; 3]
type Routes = List<Route> where 1 <= it.size <= 3

fn download(_number: Int, route: Route) -> Crossed<Fetched<Script>> {
  slow_seven(route[0]).on_thread(route[1])
}

test "wherever a graph names a missing thread, just that graph's screen is stopped" (
  routes: Routes,
) {
  sim.allow_panics(routes.size)

  // No retry or fallback may hide the mistake, on either side of the last crossing.
  streams = routes.map(
    route => merge_all([range(0, 1).concat_map(download(_, route))])
      .retry(unlimited, 0s, 0s)
      .fallback(zero)
      .on_thread(route[2])
      .fallback(zero)
  )

  with Hub = streams[0].hub(thread_count) {
    simulate(only: [], () => while_serving(streams[0], () => {
      tasks.each_index(routes.size, at => {
        received = read_isolated(streams[at])
        if routes[at].any(thread => thread >= thread_count) {
          expect received is none
        } else {
          expect received == Received { items: [7] }
        }
      })

      _ = tasks.sleep(1m)
      expect_all_released(streams[0])
    }))
  }
}

test "a call of run or serve for a missing thread stops only its own unit of work" {
  sim.allow_panics(1)
  stream = slow_seven(0)
  thread = each(1, 2, 128, unlimited)
  is_run = each(false, true)
  with Hub = stream.hub(threads: 1) {
    expect tasks.isolated(() => {
      if is_run {
        stream.run(thread, (edit _screen) => {})
      } else {
        stream.serve(thread)
      }
    }) fails StopReport { reason: :panic, .. }

    stream.run(0, (edit screen) => expect read_all(edit screen) == Received { items: [7] })
  }
}
