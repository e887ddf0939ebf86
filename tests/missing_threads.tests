// Screens that name a thread which their hub doesn't have.
import cores
import sim
import tasks { StopReport }
import ../demand { Fetched, Stream, Thread }
import ../helpers { Received, Script, read_all, scripted }
import ../hub { Hub }

fn slow_seven(thread: Thread) -> Fetched<Script> { scripted([:pause(100ms), :send(7)], thread) }

// Returns none if a panic stopped the screen.
fn read_isolated<S: Copy + Stream of Copy>(stream: S) -> Received<S.Item>? {
  tasks.isolated(
    () => (copy stream).subscribe((edit screen) => read_all(edit screen))
  ) catch StopReport(report) {
    expect report.reason == :panic
    return none
  }
}

test "a screen that names a missing thread is stopped, and another completes" {
  sim.allow_panics(1)
  stream = slow_seven(1)
  with Hub = stream.hub(threads: 2) {
    cores.each(2, thread => {
      if thread == 1 { return stream.serve(1) }
      (good, bad) = tasks.all(() => read_isolated(stream), () => read_isolated(slow_seven(2)))
      expect good == Received { items: [7] } and bad is none and stream.stats().open_lanes == 0
      stream.stop()
    })
  }
}
