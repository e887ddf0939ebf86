// Screens that compute between their reads, on real threads, where that holds up only their own.
import cores
import demand { Fetched, Stream, Subscription, Thread, Timed, range, unlimited }
import tasks
import demand/hub { Hub }
import ./support/downloads { Download, download }

const thread_count = 3

fn picture(number: Int, thread: Thread) -> Timed<Fetched<Download>> {
  download(number, :arrives, thread).timeout(100ms)
}

fn draw(time: Duration) {
  end = Clock.monotonic() + time
  while Clock.monotonic() < end {}
}

// A screen that calls `run` is on thread 0.
type Way = by_run | by_subscribe(Thread) | isolated(Thread)

type Habit = draws_each_batch | polls_and_draws | polls_and_rests | reads_on

type Unexpected { what: Text }

// A screen that draws has to get 0 to 4, and any other has to time out, after at least 100 ms.
fn follow<S: Stream>(edit screen: Subscription<S>, habit: Habit) {
  screen.request(unlimited)
  if habit is :draws_each_batch {
    var count = 0
    while screen.next_batch() is some(:item(batch)) {
      count += batch.size
      draw(150ms)
    }

    if count != 5 { fail Unexpected { what: "it got {count} of its 5 pictures" } }
    return
  }

  began = Clock.monotonic()
  while (if habit is :reads_on { screen.next() } else { screen.try_next() })
      is not some(:failed(_)) {
    if Clock.monotonic() - began > 2s { fail Unexpected { what: "it didn't time out" } }
    if habit is :polls_and_draws { draw(16ms) }
    if habit is :polls_and_rests { _ = tasks.sleep(16ms) }
  }

  if Clock.monotonic() - began < 100ms { fail Unexpected { what: "it timed out early" } }
}

fn show<S: Copy + Stream of Copy>(stream: S, way: Way, habit: Habit) {
  with Hub = stream.hub(thread_count) {
    cores.each(thread_count, thread => {
      if way is :by_run {
        return stream.run(thread, (edit screen) => follow(edit screen, habit))
      }

      if way != :by_subscribe(thread) and way != :isolated(thread) { return stream.serve(thread) }
      tasks.cancel_when(
        () => if way is :isolated(_) {
          tasks.isolated(() => (copy stream).subscribe((edit screen) => follow(edit screen, habit)))
        } else {
          (copy stream).subscribe((edit screen) => follow(edit screen, habit))
        },
        () => stream.serve(thread),
      )

      stream.stop()
    })
  }
}

// There are three tries, since a busy machine may hold up a download for longer than its limit.
fn check_screen<S: Copy + Stream of Copy>(stream: S, way: Way, habit: Habit) {
  for _ in 0..3 {
    show(stream, way, habit) catch Unexpected(problem) {
      Log.line("{way}, {habit}: {problem.what}")
      continue
    }

    return
  }

  panic("a check failed")
}

fn main() {
  for way in [Way.by_run, :by_subscribe(0), :by_subscribe(1), :isolated(0), :isolated(1)] {
    own = if way is :by_subscribe(thread) | :isolated(thread) { thread } else { 0 }
    gallery = range(0, 5).concat_map(picture(_, own))
    check_screen(gallery, way, :draws_each_batch)
    check_screen(gallery.on_thread(2, buffer: 1), way, :draws_each_batch)
    check_screen(
      download(0, :stalls, own).timeout(100ms).merge(range(0, Int.max_value())),
      way,
      :reads_on,
    )

    stalled = download(0, :stalls, 2).timeout(100ms)
    check_screen(stalled, way, :polls_and_rests)
    if way is not :isolated(_) { check_screen(stalled, way, :polls_and_draws) }
  }
}
