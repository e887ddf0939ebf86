// Lets a task that never has to wait notice a cancel, and share its thread.
import tasks

// `yield_now` gives the other tasks a turn sooner than `may_wait` does, but costs five times as
// much.
const ticks_between_yields = 16

internal type Pacer { ticks_until_yield: Size = 0 }

internal fn Pacer.new() -> Pacer { Pacer {} }

// Returns false if the task is canceled or past its deadline. This counts as a wait, so a wake may
// be missed if it's called between looking for work and waiting for some.
internal inline fn Pacer.tick(edit self) -> Bool {
  if @ticks_until_yield == 0 {
    @ticks_until_yield = ticks_between_yields
    return tasks.yield_now()
  }

  @ticks_until_yield -= 1
  tasks.may_wait()
}
