// Screens that a panic or a limit stops, in a program that goes on.
import sim
import tasks { StopReason, StopReport }
import ../demand {
  Concatenated, Crossed, Fetched, Items, Merged, Outlet, Progress, Range, Source, Stream, Zipped,
  from_source, merge_all, range, unlimited,
}
import ../helpers {
  Footprint, RequestLog, Requests, expect_all_released, numbers, read_all, thread_count,
  while_serving,
}
import ../hub { Hub }

with Requests = RequestLog {}

// Why `work` was stopped, if it was.
fn stop_of<E: Copy>(cpu: tasks.Cpu, work: concurrent fn() fails E) -> StopReason? {
  tasks.isolated(limits: tasks.Limits { cpu }, work) catch StopReport(report) {
    return report.reason
  }

  none
}

fn three_feeds(length: Int) -> Merged<Crossed<Range>> {
  merge_all(List.filled_by(3, i => range(i * length, (i + 1) * length).on_thread(i, buffer: 4)))
}

test "screens that panic leave nothing open, and another screen notices nothing" {
  sim.allow_panics(100)
  feeds = three_feeds(1000)
  with Hub = feeds.hub(thread_count) {
    while_serving(feeds, () => {
      (received, _) = tasks.all(
        () => feeds.subscribe((edit screen) => read_all(edit screen, 10)),
        () => for _ in 0..100 {
          expect stop_of(:unset, () => feeds.subscribe((edit screen) => {
            screen.request(1)
            if screen.next() is some(:item(_)) { panic("the screen has a bug") }
          })) == :panic
        },
      )

      expect received.items.sorted() == numbers(0, 3000) and received.failure is none
      _ = tasks.sleep(1s)
      expect_all_released(feeds)
    })
  }
}

// Sends its number, and then sleeps for an hour. It logs its number if that's interrupted.
data HangingDownload { number: Int, has_sent: Bool = false }

HangingDownload is Items, Source {
  Item = Int

  fn fetch(edit self, edit outlet: Outlet<Int>) -> Progress {
    if not replace(edit @has_sent, true) {
      outlet.send(@number)
    } else if tasks.sleep(1h) is not :woke {
      Requests.add(@number)
    }

    :more
  }
}

fn download(number: Int) -> Fetched<HangingDownload> { from_source(HangingDownload { number }, 2) }

fn downloads(_query: Int) -> Concatenated<Range, Fetched<HangingDownload>> {
  range(0, 9).concat_map(download, ahead: 2)
}

fn compute_forever() {
  var state = u64(1)
  while state != 0 { state = (state *% 6364136223846793005) | 1 }
}

test "a screen that passes its CPU limit has its downloads interrupted" {
  sim.allow_panics(1)
  stream = range(0, 1).on_thread(1).switch_map(downloads)
  with Hub = stream.hub(thread_count) {
    while_serving(stream, () => {
      expect stop_of(:total(50ms), () => stream.subscribe((edit screen) => {
        screen.request(1)
        expect screen.next() == :item(0)
        _ = tasks.sleep(1s)
        compute_forever()
      })) == :cpu

      _ = tasks.sleep(1s)
      expect Requests.all().sorted() == [0, 1, 2]
      expect_all_released(stream)
    })
  }
}

// A stream that never ends, and keeps opening and closing lanes and boards at two depths. Its feeds
// end by themselves if they're short, and otherwise are canceled by the zip.
type Churn = Concatenated<Crossed<Range>, Zipped<Range, Merged<Crossed<Merged<Crossed<Range>>>>>>

fn churn(length: Int, ahead: Size) -> Churn {
  range(0, Int.max_value()).on_thread(1, 2).concat_map(page(_, length), ahead)
}

fn page(number: Int, length: Int) -> Zipped<Range, Merged<Crossed<Merged<Crossed<Range>>>>> {
  feeds = merge_all([range(0, length).on_thread(number % thread_count, 2)])
  range(0, 3).zip(merge_all([feeds.on_thread((number + 1) % thread_count, 2)]))
}

// Panics at the second item of a page, if it has a bug.
fn checked(pair: (Int, Int), has_bug: Bool) -> Int {
  if has_bug and pair.0 == 1 { panic("the map has a bug") }
  pair.1
}

type Ending = panic_after(Few) | panic_in_map | cpu_limit(Micros)
type Few = Int where 0 <= it <= 4
type Micros = Int where 1 <= it <= 3000
type Length = Int where 2 <= it <= 6
data Screen { length: Length, ahead: Few, ending: Ending }
type Screens = List<Screen> where it.size <= 3

fn Screen.run_until_stopped(self) {
  stream = churn(@length, @ahead).map(checked(_, @ending is :panic_in_map))
  cpu: tasks.Cpu = if @ending is :cpu_limit(micros) { :total(1us * micros) } else { :unset }
  reason = stop_of(cpu, () => stream.subscribe((edit screen) => {
    _footprint = Footprint.new()
    screen.request(if @ending is :panic_after(count) { count } else { unlimited })
    while screen.next() is some(signal) { expect signal is :item(_) }
    panic("the screen has a bug")
  }))

  expect reason == if @ending is :cpu_limit(_) { :cpu } else { :panic }
}

test "wherever screens are stopped, all that they held is released, and another reads on" (
  screens: Screens,
) {
  sim.allow_panics(screens.size)
  stream = churn(2, 1).map(checked(_, false))
  with Hub = stream.hub(thread_count) {
    simulate(only: [], () => while_serving(stream, () => {
      _ = tasks.all(
        () => stream.subscribe((edit screen) => {
          screen.request(10)
          for at in 0..10 { expect screen.next() == :item(at % 2) }
        }),
        () => tasks.each_index(screens.size, at => screens[at].run_until_stopped()),
      )

      _ = tasks.sleep(1m)
      expect_all_released(stream)
    }))
  }
}

test "a stopped screen leaves nothing open, even if nobody was using the hub" {
  sim.allow_panics(1)
  feeds = three_feeds(1)
  with Hub = feeds.hub(thread_count) {
    expect stop_of(:unset, () => feeds.subscribe((edit screen) => {
      _ = screen.try_next()
      panic("the screen has a bug")
    })) == :panic

    expect feeds.stats().open_lanes == 0
    expect_all_released(feeds)
  }
}
