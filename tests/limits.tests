// Where the package stops short of what a user might expect. README.md and NOTES.md describe each.
import cores
import sim
import tasks
import ../demand {
  Crossed, Failure, Fetched, Items, Listed, Outlet, Progress, Range, Source, Stream, Subscription,
  Timed, WithFallback, from_source, range, unlimited,
}
import ../faults { interrupted }
import ../helpers { Received, Script, Step, numbers, read_all, read_timed, scripted, zero }
import ../hub { Hub }

fn source(take steps: List<Step>, thread: Size = 1) -> Fetched<Script> {
  scripted(steps, thread, buffer: 1)
}

// Calls `run` on both threads of the hub, and expects no lane to stay open.
fn run_on_two<S: Copy + Stream of Copy, E: Copy>(
  stream: S,
  subscriber: concurrent fn(edit Subscription<S>) fails E,
) fails E {
  sim.set_max_delay(0ms)
  cores.each(2, thread => stream.run(thread, subscriber))
  expect stream.stats().open_lanes == 0
}

const dropped = Failure { code: "interrupted", message: "the connection dropped" }

data DroppedConnection {}

DroppedConnection is Items, Source {
  Item = Int

  fn fetch(edit self, edit _outlet: Outlet<Int>) -> Progress fails Failure { fail dropped }
}

test "a source's own failure with the code interrupted skips retry and fallback" {
  stream = from_source(DroppedConnection {}, 1, buffer: 1).retry(3, 100ms, 1s).fallback(zero)
  with Hub = stream.hub(threads: 2) {
    run_on_two(stream, (edit screen) => expect read_timed(edit screen) == [(0, :failed(dropped))])
  }
}

type Replaced = WithFallback<Timed<Fetched<Script>>, Listed<Int>>

fn replaced_stall(_number: Int) -> Replaced { source([:pause(1h)]).timeout(100ms).fallback(zero) }

fn crossed_stall(number: Int) -> Crossed<Replaced> { replaced_stall(number).on_thread(1) }

test "timeouts that were started ahead wait for their turns, unless a crossing reads each" {
  in_turn = range(0, 3).concat_map(replaced_stall, ahead: 2)
  crossed = range(0, 3).concat_map(crossed_stall, ahead: 2)
  with Hub = in_turn.hub(threads: 2), Hub = crossed.hub(threads: 2) {
    run_on_two(in_turn, (edit screen) => {
      expect read_timed(edit screen)
        == [(100, :item(0)), (200, :item(0)), (300, :item(0)), (300, :complete)]
    })

    run_on_two(crossed, (edit screen) => {
      expect read_timed(edit screen)
        == [(100, :item(0)), (100, :item(0)), (100, :item(0)), (100, :complete)]
    })
  }
}

fn results(query: Int) -> Range { range(100 * query, 100 * query + 6) }

fn read_after_a_rest<S: Stream + Items of Int>(edit screen: Subscription<S>) -> Received<Int> {
  screen.request(1)
  expect screen.next() == :item(100)
  _ = tasks.sleep(100ms)
  read_all(edit screen)
}

test "a crossing after a switch still delivers the old results that it holds" {
  search = source([:send(1), :pause(50ms), :send(2)]).switch_map(results)
  crossed = search.on_thread(1, buffer: 4)
  with Hub = search.hub(threads: 2), Hub = crossed.hub(threads: 2) {
    run_on_two(search, (edit screen) => {
      expect read_after_a_rest(edit screen) == Received { items: numbers(200, 206) }
    })

    run_on_two(crossed, (edit screen) => {
      expect read_after_a_rest(edit screen)
        == Received { items: numbers(101, 104) + numbers(200, 206) }
    })
  }
}

type Between = sleeps | computes

// Polls every 16 ms, and returns when the stream timed out, or none if it hasn't by 1,500 ms.
fn poll<S: Stream>(edit screen: Subscription<S>, between: Between) -> Int? {
  start = Clock.monotonic()
  screen.request(unlimited)
  while Clock.monotonic() - start < 1500ms {
    if screen.try_next() is some(signal) {
      expect signal is :failed(Failure { code: "timeout", .. })
      return (Clock.monotonic() - start).ms()
    }

    match between {
      :sleeps => _ = tasks.sleep(16ms)
      :computes => sim.block_core(16ms)
    }
  }

  none
}

test "an isolated screen that polls and never rests isn't timed out, though one by run is" {
  stalled = source([:pause(1h)]).timeout(100ms)
  with Hub = stalled.hub(threads: 2) {
    run_on_two(stalled, (edit screen) => expect poll(edit screen, :computes) == 112)
  }

  (between, expected) = each<(Between, Int?)>((:sleeps, 112), (:computes, none))
  with Hub = stalled.hub(threads: 2) {
    cores.each(2, thread => {
      if thread == 1 { return stalled.serve(1) }
      expect tasks.isolated(
        () => (copy stalled).subscribe((edit screen) => poll(edit screen, between))
      ) == expected
      stalled.stop()
    })

    expect stalled.stats().open_lanes == 0
  }
}

test "a run that begins after the last one has ended finds the hub stopped" {
  stream = source([:send(1), :send(2), :send(3)])
  with Hub = stream.hub(threads: 2) {
    run_on_two(stream, (edit first) => expect read_all(edit first) == Received { items: [1, 2, 3] })
    run_on_two(stream, (edit next) => expect read_timed(edit next) == [(0, :failed(interrupted))])
  }
}

test "a run inside another run's subscriber waits until it's canceled" {
  stream = source([:send(1)], thread: 0)
  with Hub = stream.hub(threads: 1) {
    stream.run(0, (edit _outer) => {
      start = Clock.monotonic()
      tasks.limit_waits(24h, () => stream.run(0, (edit inner) => {
        expect read_all(edit inner) == Received { items: [1] }
      }))

      expect Clock.monotonic() - start >= 24h
    })
  }
}
