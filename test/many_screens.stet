// Many screens cost about the same by `run` as by `serve` and `subscribe`. An argument sets how
// many there are.
import cores
import demand {
  Concatenated, Fetched, Items, Outlet, Progress, Range, Source, Stream, Subscription, from_source,
  range, unlimited,
}
import tasks
import demand/hub { Hub }

const thread_count = 4
const downloads = 1000

fn check(holds: Bool, what: Str) {
  if holds { return }
  Log.line("failed: {what}")
  panic("a check failed")
}

data Download { number: Int }

Download is Items, Source {
  Item = Int

  fn fetch(edit self, edit outlet: Outlet<Int>) -> Progress {
    _ = tasks.sleep(0s)
    outlet.send(@number)
    :complete
  }
}

fn download(number: Int) -> Fetched<Download> {
  from_source(Download { number }, 1 + number % 3, buffer: 1)
}

type Gallery = Concatenated<Range, Fetched<Download>>

fn gallery() -> Gallery { range(0, downloads).concat_map(download, ahead: 2) }

fn show(edit screen: Subscription<Gallery>) {
  screen.request(unlimited)
  for number in 0..downloads {
    check(screen.next() == :item(number), "pictures come in order")
  }

  check(screen.next() == :complete, "the gallery completes")
}

type Way = by_run | by_subscribe

fn time(way: Way, screens: Int) -> Duration {
  began = Clock.monotonic()
  with Hub = gallery().hub(thread_count) {
    cores.each(thread_count, thread => {
      if way is :by_run {
        return tasks.each_index(screens, _ => gallery().run(thread, show))
      }

      if thread > 0 { return gallery().serve(thread) }
      tasks.each_index(screens, _ => gallery().subscribe(show))
      gallery().stop()
    })

    check(gallery().stats().open_lanes == 0, "every lane is closed")
  }

  Clock.monotonic() - began
}

// It has three tries, since a busy machine may hold up any one of them.
fn main() {
  screens = if Env.args() is [count] { count.to_int() else panic("it takes a number") } else { 500 }
  for _ in 0..3 {
    plain = time(:by_subscribe, screens)
    runs = time(:by_run, screens)
    Console.print("{screens} screens took {plain.ms()} ms by subscribe, and {runs.ms()} ms by run")
    if runs <= plain * 5 { return }
  }

  check(false, "run takes at most five times as long")
}
