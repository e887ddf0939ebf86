// Threads that stop serving while their hub keeps running.
import cores
import sim
import tasks
import ../demand {
  Crossed, Items, Listed, Merged, Outlet, Progress, Range, Source, Stream, from_list, from_source,
  merge_all, range,
}
import ../faults { interrupted }
import ../helpers {
  Footprint, Received, RequestLog, Requests, expect_all_released, numbers, read_all, thread_count,
}
import ../hub { Hub }

fn download() -> Crossed<Listed<Int>> { from_list([1, 2, 3]).on_thread(1) }

fn serve_for(time: Duration) { tasks.limit_waits(time, () => download().serve(1)) }

// Expects a screen that starts then to be done within 60 ms.
fn download_at(start: Duration) -> Received<Int> {
  _ = tasks.sleep(start)
  tasks.limit_waits(60ms, () => download().subscribe((edit screen) => read_all(edit screen)))
}

test "a crossing waits for a thread that has never served, and not for one that has stopped" {
  sim.set_max_delay(0ms)
  with Hub = download().hub(threads: 2) {
    cores.each(2, thread => {
      if thread == 1 {
        _ = tasks.sleep(50ms)
        serve_for(50ms)
        _ = tasks.sleep(200ms)
        return serve_for(1s)
      }

      (early, between, late) =
        tasks.all(() => download_at(0ms), () => download_at(200ms), () => download_at(400ms))
      expect early == Received { items: [1, 2, 3] } and late == early
      expect between == Received { items: [], failure: interrupted }
    })
  }
}

// Sends one item, and panics in its next fetch.
data Faulty { has_sent: Bool = false }

Faulty is Items, Source {
  Item = Int

  fn fetch(edit self, edit outlet: Outlet<Int>) -> Progress {
    if replace(edit @has_sent, true) { panic("the source has a bug") }
    outlet.send(1)
    :more
  }
}

test "a screen doesn't wait for a thread whose serving was stopped by a panic" {
  sim.allow_panics(1)
  stream = from_source(Faulty {}, 1)
  with Hub = stream.hub(threads: 2) {
    cores.each(2, thread => {
      if thread == 1 {
        return tasks.isolated(() => stream.serve(1)) catch tasks.StopReport(_) {}
      }

      for items in [List.filled(1, 1), []] {
        expect tasks.limit_waits(1m, () => stream.subscribe((edit screen) => read_all(edit screen)))
          == Received { items, failure: interrupted }
      }
    })
  }
}

type Few = Int where 0 <= it <= 5

// A call of `serve` on thread 1, in whole hours. Screens start at half past.
data Shift { from: Few, hours: Few }
type Shifts = List<Shift> where 1 <= it.size <= 3

fn plain_download(hour: Int, shifts: [Shift]) -> Received<Int> {
  is_served = shifts.any(shift => shift.from <= hour < shift.from + shift.hours)
  has_served = shifts.any(shift => shift.from <= hour)
  if has_served and not is_served {
    Received { items: [], failure: interrupted }
  } else {
    Received { items: [1, 2, 3] }
  }
}

test "whenever a thread's calls of serve begin and end, a screen waits only for the first" (
  shifts: Shifts,
) {
  first = shifts.map(shift => shift.from).min() else 0
  with Hub = download().hub(thread_count) {
    simulate(only: [], () => cores.each(2, thread => {
      if thread == 1 {
        return tasks.each_index(shifts.size, at => {
          _ = tasks.sleep(1h * shifts[at].from)
          serve_for(1h * shifts[at].hours + 1m)
        })
      }

      tasks.each_index(8, hour => {
        _ = tasks.sleep(1h * hour + 30m)
        received = tasks.limit_waits(
          1h * max(first - hour, 0) + 1m,
          () => download().subscribe((edit screen) => read_all(edit screen)),
        )

        expect received == plain_download(hour, shifts)
      })
    }))

    expect_all_released(download())
  }
}

// A page comes from thread 2, by way of thread 1 and two merges.
fn page(number: Int) -> Merged<Merged<Crossed<Crossed<Range>>>> {
  merge_all([merge_all([range(number * 2, number * 2 + 2).on_thread(2, 1).on_thread(1, 1)])])
}

type Micros = Int where 1 <= it <= 3000
type Ending = deadline(Micros) | cpu_limit(Micros)

fn serve_until<S: Stream>(stream: S, ending: Ending) {
  match ending {
    :deadline(micros) => tasks.limit_waits(1s + 100us * micros, () => stream.serve(1))
    :cpu_limit(micros) => tasks.isolated(limits: tasks.Limits { cpu: :total(1us * micros) }, () => {
      _footprint = Footprint.new()
      stream.serve(1)
    }) catch tasks.StopReport(_) {}
  }
}

test "wherever a busy thread stops serving, its screen hears of it and nothing is left open" (
  ending: Ending,
  ahead: Few,
) with Requests = RequestLog {} {
  sim.allow_panics(1)
  stream = range(0, 100).concat_map(page, ahead)
  with Hub = stream.hub(thread_count) {
    simulate(only: [], () => cores.each(thread_count, thread => {
      if thread == 2 { return stream.serve(2) }
      if thread == 1 {
        // A call that's stopped before it has begun doesn't count as serving.
        tasks.limit_waits(0s, () => stream.serve(1))
        return serve_until(stream, ending)
      }

      _ = tasks.sleep(1s)
      received = tasks.limit_waits(1h, () => stream.subscribe((edit own) => read_all(edit own)))
      expect received.items == numbers(0, received.items.size)
      expect received.failure == if received.items.size < 200 { interrupted } else { none }
      _ = tasks.sleep(1m)
      expect_all_released(stream)
      stream.stop()
    }))
  }
}
