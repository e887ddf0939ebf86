// Threads that stop serving while their hub keeps running.
import cores
import sim
import tasks
import ../demand {
  Crossed, Items, Listed, Outlet, Progress, Source, Stream, from_list, from_source,
}
import ../helpers { Received, read_all }
import ../hub { Hub, interrupted }

fn download() -> Crossed<Listed<Int>> { from_list([1, 2, 3]).on_thread(1) }

fn serve_for(time: Duration) { tasks.limit_waits(time, () => download().serve(1)) }

// Expects a screen that starts then to be done within 60 ms.
fn download_at(start: Duration) -> Received<Int> {
  _ = tasks.sleep(start)
  tasks.limit_waits(60ms, () => download().subscribe((edit screen) => read_all(edit screen)))
}

test "a crossing waits for a thread that has never served, and not for one that has stopped" {
  sim.set_max_delay(0ms)
  with Hub = download().hub(threads: 2) {
    cores.each(2, thread => {
      if thread == 1 {
        _ = tasks.sleep(50ms)
        serve_for(50ms)
        _ = tasks.sleep(200ms)
        return serve_for(1s)
      }

      (early, between, late) =
        tasks.all(() => download_at(0ms), () => download_at(200ms), () => download_at(400ms))
      expect early == Received { items: [1, 2, 3] } and late == early
      expect between == Received { items: [], failure: interrupted }
    })
  }
}

// Sends one item, and panics in its next fetch.
data Faulty { has_sent: Bool = false }

Faulty is Items, Source {
  Item = Int

  fn fetch(edit self, edit outlet: Outlet<Int>) -> Progress {
    if replace(edit @has_sent, true) { panic("the source has a bug") }
    outlet.send(1)
    :more
  }
}

test "a screen doesn't wait for a thread whose serving was stopped by a panic" {
  sim.allow_panics(1)
  stream = from_source(Faulty {}, 1)
  with Hub = stream.hub(threads: 2) {
    cores.each(2, thread => {
      if thread == 1 {
        return tasks.isolated(() => stream.serve(1)) catch tasks.StopReport(_) {}
      }

      for items in [List.filled(1, 1), []] {
        expect tasks.limit_waits(1m, () => stream.subscribe((edit screen) => read_all(edit screen)))
          == Received { items, failure: interrupted }
      }
    })
  }
}
