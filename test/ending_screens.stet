// Ends screens and threads in every way on real threads, where the janitors race with each other
// and a CPU limit stops a unit wherever it happens to be.
import cores
import demand { Concatenated, Crossed, Failure, Merged, Range, Stream, merge_all, range, unlimited }
import tasks
import demand/hub { Hub }
import ./support/checks { check, thread_count }

type Pages = Concatenated<Range, Merged<Crossed<Crossed<Range>>>>

fn page(number: Int) -> Merged<Crossed<Crossed<Range>>> {
  items = range(number * 3, number * 3 + 3)
  merge_all([items.on_thread(number % thread_count, 2).on_thread((number + 1) % thread_count, 2)])
}

fn pages(count: Int) -> Pages { range(0, count).concat_map(page, ahead: 3) }

// Returns the stream's failure, if it has one.
fn read_in_order(edit screen: demand.Subscription<Pages>, count: Int) -> Failure? {
  var seen = 0
  screen.request(unlimited)
  while tasks.limit_waits(2m, () => screen.next()) is some(signal) {
    if signal is :failed(failure) { return failure }
    if signal is :item(number) {
      check(number == seen, "items come in order")
      seen += 1
    }
  }

  check(seen == 3 * count, "no item is lost")
  none
}

// A limit stops a unit that owns a cleanup just at a call of the hub, which is the worst place.
unique type Footprint {} cleanup tasks.is_canceled()

fn stop_a_screen(number: Int) {
  tasks.isolated(limits: tasks.Limits { cpu: :total(2ms) }, () => {
    _footprint = Footprint {}
    pages(1_000_000_000).subscribe((edit screen) => {
      screen.request(if number % 2 == 0 { number } else { unlimited })
      while screen.next() is not none {}
      panic("this screen is meant to be stopped")
    })
  }) catch tasks.StopReport(_) {}
}

fn check_lanes_close() {
  for _ in 0..1000 {
    if pages(0).stats().open_lanes == 0 { return }
    _ = tasks.sleep(10ms)
  }

  check(false, "every lane is closed")
}

// Serves every thread until `work` has returned on them all.
fn on_every_thread(work: concurrent fn(Int) fails tasks.CancelReason) {
  with Finished = Count {} {
    cores.each(thread_count, thread => {
      _ = tasks.all(
        () => {
          work(thread)
          if Finished.add() < thread_count { return }
          check_lanes_close()
          pages(0).stop()
        },
        () => pages(0).serve(thread),
      )
    })
  }
}

locked port Finished = Count { add }

type Count { total: Int = 0 }

fn Count.add(edit self) -> Int {
  @total += 1
  @total
}

fn check_stopped_screens() {
  with Hub = pages(0).hub(thread_count) {
    on_every_thread(_ => {
      (failure, _) = tasks.all(
        () => pages(5000).subscribe((edit screen) => read_in_order(edit screen, 5000)),
        () => tasks.each_index(60, max_tasks: 3, stop_a_screen),
      )

      check(failure is none, "other screens notice nothing")
    })
  }
}

// Thread 1 keeps starting and stopping, by a deadline or by a limit.
fn check_unreliable_thread() {
  with Hub = pages(0).hub(thread_count) {
    cores.each(thread_count, thread => {
      if thread > 1 { return pages(0).serve(thread) }
      if thread == 1 {
        for round in 0..200 {
          tasks.isolated(limits: tasks.Limits { cpu: :total(1ms) }, () => {
            _footprint = Footprint {}
            tasks.limit_waits(1ms * (1 + round % 8), () => pages(0).serve(1))
          }) catch tasks.StopReport(_) {}
        }

        return
      }

      tasks.cancel_when(
        () => {
          tasks.each_index(2000, max_tasks: 4, _ => {
            failure = pages(200).subscribe((edit screen) => read_in_order(edit screen, 200))
            check(failure is none or failure?.code == "interrupted", "a screen ends")
            _ = tasks.sleep(1ms)
          })

          check_lanes_close()
          pages(0).stop()
        },
        () => pages(0).serve(0),
      )
    })
  }
}

fn check_runs() {
  with Hub = pages(0).hub(thread_count) {
    cores.each(thread_count, thread => tasks.each_index(8, at => {
      count = at * at * 20
      tasks.isolated(() => pages(count).run(thread, (edit screen) => {
        failure = read_in_order(edit screen, count)
        if at % 2 == 1 { panic("this screen is meant to be stopped") }
        check(failure is none, "no run cuts off another")
      })) catch tasks.StopReport(_) {
        check(at % 2 == 1, "only the runs that are meant to be are stopped")
      }
    }))
  }
}

// The missing thread is named by the screen itself, and then by a thread that serves it.
fn check_missing_threads() {
  stream = range(0, 9).on_thread(1).on_thread(2)
  with Hub = stream.hub(3) {
    cores.each(3, thread => {
      if thread > 0 { return stream.serve(thread) }
      for (first, second) in [(1, 3), (3, 2), (1, 2)] {
        signal = tasks.isolated(
          () => range(0, 9).on_thread(first).on_thread(second).subscribe((edit screen) => {
            screen.request(1)
            screen.next()
          })
        ) catch tasks.StopReport(_) {
          none
        }

        check(
          signal == if max(first, second) < 3 { :item(0) } else { none },
          "only a screen with a missing thread is stopped",
        )
      }

      stream.stop()
    })
  }
}

fn main() {
  check_stopped_screens()
  check_unreliable_thread()
  check_runs()
  check_missing_threads()
}
