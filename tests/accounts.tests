// Screens that each have their own provider of a port that their sources use.
import cores
import sim
import tasks
import ../demand {
  Concatenated, Crossed, Fetched, Items, Outlet, Progress, Range, Signal, Source, Stream,
  Subscription, Thread, from_source, range,
}
import ../faults { interrupted }
import ../helpers {
  Received, Script, Timeline, expect_all_released, numbers, read_all, read_timed, steady,
  thread_count,
}
import ../hub { Hub }

port Account {
  name() -> Text
}

type Named { who: Text }

Named is Account {
  fn name(self) -> Text { @who }
}

// Sends its number, with the name of the account that it's run under.
data AccountPicture { number: Int }

AccountPicture is Items, Source {
  Item = Text

  fn fetch(edit self, edit outlet: Outlet<Text>) -> Progress {
    outlet.send("{Account.name()}-{@number}")
    :complete
  }
}

fn download(number: Int) -> Fetched<AccountPicture> {
  from_source(AccountPicture { number }, 1, buffer: 1)
}

type Gallery = Concatenated<Range, Fetched<AccountPicture>>

fn gallery() -> Gallery { range(0, 4).concat_map(download, ahead: 2) }

fn pictures_of(who: Str) -> List<Text> { List.filled_by(4, number => "{who}-{number}") }

fn show_own_gallery(who: Str, thread: Thread) {
  with Account = Named { who } {
    gallery().run(thread, (edit screen) => {
      expect read_all(edit screen) == Received { items: pictures_of(who) }
    })
  }
}

// Makes Ann's and then Bob's call on both threads. Bob's on thread 1 is 5 ms late.
fn ann_and_bob(call: concurrent fn(Str, Thread)) {
  sim.set_max_delay(0ms)
  cores.each(2, thread => tasks.each_index(2, at => {
    if at == 1 and thread == 1 { _ = tasks.sleep(5ms) }
    call(if at == 0 { "ann" } else { "bob" }, thread)
  }))
}

test "a screen whose call is late still gets its own account's items" {
  with Hub = gallery().hub(threads: 2) {
    ann_and_bob(show_own_gallery)
    expect gallery().stats().open_lanes == 0
  }
}

test "a thousand screens each get their own account's items" {
  with Hub = gallery().hub(threads: 2) {
    cores.each(2, thread => tasks.each_index(1000, at => show_own_gallery("u{at}", thread)))
    expect gallery().stats().open_lanes == 0
  }
}

fn serve_from_50ms() {
  _ = tasks.sleep(50ms)
  with Account = Named { who: "app" } { gallery().serve(1) }
}

fn expect_app_gallery(edit screen: Subscription<Gallery>) {
  expected: Timeline<Text> = pictures_of("app").map(picture => (50, :item(picture)))
  expect read_timed(edit screen) == expected + [(50, :complete)]
}

test "second screens wait for a plain serve, and get its account's items" {
  sim.set_max_delay(0ms)
  with Hub = gallery().hub(threads: 2) {
    cores.each(2, thread => tasks.each_index(3, at => {
      if at == 2 {
        return if thread == 1 { serve_from_50ms() }
      }

      with Account = Named { who: if at == 0 { "ann" } else { "bob" } } {
        gallery().run(thread, (edit _first) => gallery().subscribe(expect_app_gallery))
      }
    }))

    expect gallery().stats().open_lanes == 0
  }
}

test "a plain serve takes the crossings of a screen that has no call on its thread" {
  sim.set_max_delay(0ms)
  with Hub = gallery().hub(threads: 2) {
    cores.each(2, thread => {
      if thread == 1 { return serve_from_50ms() }
      with Account = Named { who: "ann" } { gallery().run(0, expect_app_gallery) }
    })

    expect gallery().stats().open_lanes == 0
  }
}

// Sends its account's name with 1 to 4, one every 20 ms.
data Slideshow { sent: Int = 0 }

Slideshow is Items, Source {
  Item = Text

  fn fetch(edit self, edit outlet: Outlet<Text>) -> Progress {
    _ = tasks.sleep(20ms)
    @sent += 1
    outlet.send("{Account.name()}-{@sent}")
    if @sent == 4 { :complete } else { :more }
  }
}

fn slideshow(_number: Int) -> Fetched<Slideshow> { from_source(Slideshow {}, 1, buffer: 1) }

test "a plain serve keeps a crossing that it has begun, and the screen's late call gets the next" {
  sim.set_max_delay(0ms)
  stream = range(0, 2).concat_map(slideshow)
  names = ["app-1", "app-2", "app-3", "app-4", "ann-1", "ann-2", "ann-3", "ann-4"]
  expected: Timeline<Text> = List.filled_by(8, at => (20 * (at + 1), :item(names[at])))
  with Hub = stream.hub(threads: 2) {
    cores.each(2, thread => {
      _ = tasks.all(
        () => if thread == 1 {
          with Account = Named { who: "app" } { stream.serve(1) }
        },
        () => with Account = Named { who: "ann" } {
          if thread == 1 { _ = tasks.sleep(50ms) }
          stream.run(thread, (edit screen) => {
            expect read_timed(edit screen) == expected + [(160, :complete)]
          })
        },
      )
    })

    expect stream.stats().open_lanes == 0
  }
}

fn feed() -> Fetched<Script> { steady(numbers(1, 31), 10ms, buffer: 1) }

fn read_whole_feed(thread: Thread) {
  feed().run(thread, (edit screen) => {
    expect read_all(edit screen) == Received { items: numbers(1, 31) }
  })
}

test "canceling one screen doesn't cut off another whose call was late" {
  with Hub = feed().hub(threads: 2) {
    ann_and_bob((who, thread) => {
      if who == "bob" { return read_whole_feed(thread) }
      tasks.limit_waits(50ms, () => feed()
        .run(thread, (edit screen) => { _ = read_all(edit screen) })) catch tasks.CancelReason(_) {}
    })

    expect feed().stats().open_lanes == 0
  }
}

test "a screen whose own call has ended is interrupted, though another's is going" {
  with Hub = feed().hub(threads: 2) {
    ann_and_bob((who, thread) => {
      if who == "ann" { return read_whole_feed(thread) }
      tasks.limit_waits(
        if thread == 1 { 45ms } else { 1h },
        () => feed().run(thread, (edit screen) => {
          _ = tasks.sleep(100ms)
          expect read_timed(edit screen) == [(0, :failed(interrupted))]
        }),
      )
    })

    expect feed().stats().open_lanes == 0
  }
}

type Hour = Int where 0 <= it <= 3

// A call on thread 1. It's a plain `serve`, or else the next screen's `run`.
data Shift { is_plain: Bool, from: Hour, hours: Hour }
type Shifts = List<Shift> where it.size <= 5

// The minutes at which a call begins and ends. No two calls do either at the same minute.
data Span { run: Int?, from: Int, until: Int }

fn spans_of(shifts: [Shift]) -> List<Span> {
  var spans = List<Span>(), runs = 0
  for at, shift in shifts.sorted_by(shift => shift.from) {
    from = 60 * shift.from + at
    run: Int? = if shift.is_plain { none } else { runs }
    if run is not none { runs += 1 }
    spans.push(Span { run, from, until: from + 60 * shift.hours + 10 })
  }

  spans
}

fn account_of(run: Int?) -> Text {
  if run is some(number) { "u{number}" } else { "app" }
}

const last_minute = 600

// What a screen that starts at that minute should get, by the rules in README.md. This shares no
// code with Staff, which it checks. It's none if the screen is left waiting.
fn plain_signal(run: Int?, start: Int, spans: [Span]) -> Signal<Text>? {
  for minute in start..last_minute {
    made = spans.filter(span => span.from <= minute)
    going = made.filter(span => minute < span.until)
    if going.any(span => span.run == run) { return :item("{account_of(run)}-0") }
    if going.any(span => span.run is none) { return :item("app-0") }
    if made.any(span => span.run == run or span.run is none) { return :failed(interrupted) }
    if not made.is_empty() and going.is_empty() { return :failed(interrupted) }
  }

  none
}

fn first_signal(edit screen: Subscription<Crossed<Fetched<AccountPicture>>>) -> Signal<Text>? {
  screen.request(1)
  tasks.limit_waits(1m * last_minute, () => screen.next()) catch :timed_out { none }
}

test "whenever calls begin and end, a crossing is run by its own or a plain one, or else fails" (
  shifts: Shifts,
  hours: [Hour; 3],
) {
  spans = spans_of(shifts)
  stream = download(0).on_thread(2)
  with Hub = stream.hub(thread_count), Account = Named { who: "app" } {
    simulate(only: [], () => cores.each(thread_count, thread => match thread {
      0 => tasks.each_index(hours.size, run => {
        _ = tasks.sleep(1s * run)
        stream.run(0, (edit screen) => {
          start = 60 * hours[run] + 30
          _ = tasks.sleep(1m * start)
          (own, second) =
            tasks.all(() => first_signal(edit screen), () => (copy stream).subscribe(first_signal))
          expect own == plain_signal(run, start, spans)
          expect second == plain_signal(none, start, spans)
          screen.cancel()
          _ = tasks.sleep(1m)
        })
      })
      1 => tasks.each_index(spans.size, at => {
        span = spans[at]
        _ = tasks.sleep(1m * span.from)
        with Account = Named { who: account_of(span.run) } {
          tasks.limit_waits(1m * (span.until - span.from), () => {
            if span.run is none {
              stream.serve(1)
            } else {
              stream.run(1, (edit _screen) => {})
            }
          })
        }
      })
      else => stream.serve(2)
    }))

    expect_all_released(stream)
  }
}
