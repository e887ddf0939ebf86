import sim
import tasks
import ../demand {
  Fetched, Outlet, Progress, Source, from_list, from_source, merge_all, range, unlimited,
}
import ../helpers {
  Received, RequestLog, Requests, Script, Step, Timeline, broken, collect, is_negative, read_timed,
  run, scripted, steady, thread_count, timeline,
}
import ../hub { Hub }

with Requests = RequestLog {}

// Sends 1 and 2, 60 ms apart, and then sleeps for an hour. It logs how long that sleep took.
data Stalling { sent: Int = 0 }

Stalling is Items, Source {
  Item = Int

  fn fetch(edit self, edit outlet: Outlet<Int>) -> Progress {
    if @sent == 2 {
      start = Clock.monotonic()
      _ = tasks.sleep(1h)
      Requests.add((Clock.monotonic() - start).ms())
      return :complete
    }

    _ = tasks.sleep(60ms)
    @sent += 1
    outlet.send(@sent)
    :more
  }
}

test "each item clears the clock, and at the limit the source is interrupted" {
  stream = from_source(Stalling {}, 1).timeout(100ms)
  signals = match each("here", "crossed", "merged") {
    "here" => timeline(stream)
    "crossed" => timeline(stream.on_thread(2))
    else => timeline(merge_all([stream]))
  }

  expect signals == [(60, :item(1)), (120, :item(2)), (220, :failed(timed_out))]
  expect timed_out.code == "timeout" and Requests.all() == [100]
}

test "a screen that's slow to ask gets every item of a feed that never waits" {
  sim.set_max_delay(0ms)
  stream = range(1, 7).on_thread(1, buffer: 2).timeout(100ms)
  with Hub = stream.hub(thread_count) {
    run(stream, (edit screen) => {
      for number in 1..=6 {
        screen.request(1)
        expect screen.next() == :item(number)
        _ = tasks.sleep(500ms)
      }

      expect screen.next() == :complete and stream.stats().open_lanes == 0
    })
  }
}

// Starts the clock with one read, and reads on after `away`.
fn read_late<S: Copy + Stream of Copy>(stream: S, away: Duration) -> Timeline<S.Item> {
  sim.set_max_delay(0ms)
  with Hub = stream.hub(thread_count) {
    run(stream, (edit screen) => {
      screen.request(1)
      expect screen.try_next() is none
      _ = tasks.sleep(away)
      read_timed(edit screen)
    })
  }
}

fn after(time: Duration, take steps: List<Step>) -> Fetched<Script> {
  scripted([Step.pause(time)] + steps)
}

test "an item or an end that's ready wins, however late it came and was read" {
  expect read_late(after(1m, [:send(1)]).timeout(100ms), 1h) == [(0, :item(1)), (0, :complete)]
  expect read_late(after(1m, []).timeout(100ms), 1h) == [(0, :complete)]
  expect read_late(after(1m, [:break_down]).timeout(100ms), 1h) == [(0, :failed(broken))]
}

test "a late read of a stream that has stalled fails at once" {
  expect read_late(after(1h, []).timeout(100ms), 1m) == [(0, :failed(timed_out))]
}

fn is_at_least(number: Int, least: Int) -> Bool { number >= least }

test "an item behind many that are dropped wins too" {
  stream = range(0, 9001).filter(is_at_least(_, 9000)).timeout(100ms)
  expect read_late(stream, 1h).map(((_, signal)) => signal) == [:item(9000), :complete]
}

fn download(millis: Int) -> Fetched<Script> { after(1ms * millis, [:send(millis)]) }

test "a download that couldn't start until a late read gets its time" {
  gallery = from_list([90, 110]).on_thread(2).concat_map(download).timeout(100ms)
  expect read_late(gallery, 1h) == [(90, :item(90)), (190, :failed(timed_out))]
}

test "a stream that only ever drops items times out" {
  beats = steady(List.filled(99, 0), 20ms)
  expect timeline(beats.filter(is_at_least(_, 1)).timeout(100ms)) == [(100, :failed(timed_out))]

  busy = timeline(range(0, Int.max_value()).filter(is_negative).timeout(5ms))
  expect busy is [(5..=8, :failed(_))]
}

test "a read with nothing requested neither starts the clock nor times out" {
  stream = after(1h, []).timeout(100ms).merge(from_list([7]))
  with Hub = stream.hub(thread_count) {
    run(stream, (edit screen) => {
      expect screen.next() is none
      _ = tasks.sleep(1m)
      screen.request(1)
      expect screen.next() == :item(7)
      _ = tasks.sleep(1m)
      expect screen.next() is none
      screen.request(1)
      expect screen.try_next() == :failed(timed_out)
    })
  }
}

fn timed_download(millis: Int) -> Timed<Fetched<Script>> { download(millis).timeout(100ms) }

test "the clock of an expansion that was started ahead begins at its turn" {
  expect timeline(from_list([90, 180, 300]).concat_map(timed_download, ahead: 2))
    == [(90, :item(90)), (180, :item(180)), (280, :failed(timed_out))]
}

test "a switch to a newer source ends the clock" {
  queries = scripted([:send(500), :pause(90ms), :send(80)])
  expect timeline(queries.switch_map(timed_download)) == [(170, :item(80)), (170, :complete)]
}

test "a negative limit counts as 0, and the longest never passes" {
  limit = each(0s, -1s, -forever)
  expect timeline(download(5).timeout(limit)) == [(0, :failed(timed_out))]
  expect collect(range(0, 2).timeout(limit), each(1, unlimited)) == Received { items: [0, 1] }
  expect collect(download(1_000_000_000).timeout(forever)) == Received { items: [1_000_000_000] }
}
