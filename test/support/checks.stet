// What the programs in test/ share. They can't import helpers.tests, since no build includes that.
import cores
import demand { Stream, Subscription }
import tasks

pub fn check(holds: Bool, what: Str) {
  if holds { return }
  Log.line("failed: {what}")
  panic("a check failed")
}

pub const thread_count = 4

// Runs a stream on every thread, and checks that it ends and leaves no lane open.
pub fn run<S: Copy + Stream of Copy, E: Copy>(
  stream: S,
  subscriber: concurrent fn(edit Subscription<S>) fails E,
) {
  cores.each(thread_count, thread => stream.run(thread, (edit screen) => {
    tasks.limit_waits(2m, () => subscriber(edit screen))
    check(screen.is_over, "the stream ends")
  }))

  check(stream.stats().open_lanes == 0, "every lane is closed")
}
