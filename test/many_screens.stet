// Many screens cost about the same by `run` as by `serve` and `subscribe`.
import cores
import demand { Concatenated, Fetched, Range, Stream, Subscription, range, unlimited }
import tasks
import demand/hub { Hub }
import ./support/checks { check, thread_count }
import ./support/downloads { Download, download }

const pictures = 1000

fn picture(number: Int) -> Fetched<Download> { download(number, :yields, 1 + number % 3) }

type Gallery = Concatenated<Range, Fetched<Download>>

fn gallery() -> Gallery { range(0, pictures).concat_map(picture, ahead: 2) }

fn show(edit screen: Subscription<Gallery>) {
  screen.request(unlimited)
  for number in 0..pictures {
    check(screen.next() == :item(number), "pictures come in order")
  }

  check(screen.next() == :complete, "the gallery completes")
}

type Way = by_run | by_subscribe

fn time(way: Way, screens: Int) -> Duration {
  began = Clock.monotonic()
  with Hub = gallery().hub(thread_count) {
    cores.each(thread_count, thread => {
      if way is :by_run {
        return tasks.each_index(screens, _ => gallery().run(thread, show))
      }

      if thread > 0 { return gallery().serve(thread) }
      tasks.each_index(screens, _ => gallery().subscribe(show))
      gallery().stop()
    })

    check(gallery().stats().open_lanes == 0, "every lane is closed")
  }

  Clock.monotonic() - began
}

// Each call is a unit of work of its own, and the screens stay long enough to overlap.
fn time_isolated(screens: Int) -> Duration {
  began = Clock.monotonic()
  with Hub = gallery().hub(thread_count) {
    cores.each(thread_count, thread => tasks.each_index(screens, _ => {
      tasks.isolated(() => gallery().run(thread, (edit _screen) => { _ = tasks.sleep(100ms) }))
    }))
  }

  Clock.monotonic() - began
}

// There are three tries, since a busy machine may hold up any one of them.
fn check_ratio<E>(what: Str, most: Int, times: fn() -> (Duration, Duration) fails E) fails E {
  for _ in 0..3 {
    (base, time) = times()
    Console.print("{what}: {base.ms()} ms and {time.ms()} ms")
    if time <= base * most { return }
  }

  check(false, "{what}: the second takes at most {most} times as long")
}

fn main() {
  check_ratio("500 screens by subscribe and by run", 5, () => {
    (time(:by_subscribe, 500), time(:by_run, 500))
  })

  check_ratio("1,000 and 8,000 isolated screens", 12, () => {
    (time_isolated(1000), time_isolated(8000))
  })
}
