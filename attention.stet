// What a reader can tell a timeout about the time since its last pull.
import tasks
import ./cargo { Cargo }
import ./demand { Thread }
import ./hub { Hub }
import ./staff { Team }

// The screen that a reader works for. Only a graph with a timer has a `pulse`, or needs `thread`,
// which is none if it can't be told.
internal data Screen { team: Team = :plain, thread: Thread? = none, pulse: Int? = none }

internal fn Screen.may_be_on(self, thread: Thread) -> Bool { @thread is none or @thread == thread }

// What a timeout needs of its screen.
//
// - `nothing`: it has only just begun to wait for other threads.
// - `reads`: its stream may have work for the reader, though no source is on the screen's thread.
// - `thread`: it has a source there, or may have, since the screen's thread can't be told.
// - `any_thread`: it may have one behind a second crossing, where it can't see.
internal type Need = nothing | reads | thread | any_thread

// A reading of the clock, and of totals that only mean something beside an earlier look's.
//
// - `away`: time that the screen wasn't seen to be reading. A producer can't see it at all.
// - `held_up`: time that the screen's thread may have kept a source waiting.
// - `breaks`: times that an operator has stopped asking for items, without a pull of 0.
internal data Look {
  now: MonotonicTime,
  is_by_screen: Bool = false,
  away: Duration = 0s,
  held_up: Duration = 0s,
  breaks: Size = 0,
}

// What one kind of reader can see of its screen. The type decides, so that a read never has to ask.
internal trait Attention: Owned {
  // Notes that the reader is still in its read.
  see(edit self, now: MonotonicTime) uses nothing

  // `read_pulse` gives the total time for which the screen's thread has been busy.
  look(
    edit self,
    screen: Screen,
    now: MonotonicTime,
    need: Need,
    read_pulse: nonblocking fn() -> Duration,
  ) -> Look
}

// A subscriber times its own reads. `attended` adds up the time between two readings of the clock
// in the same read, of which `last_seen` is the latest.
internal type SubscriberAttention {
  attended: Duration = 0s,
  last_seen: MonotonicTime? = none,
  // The end of each pull is worth a reading only if a timeout needs something of the screen.
  pub readonly is_needed: Bool = false,
}

internal fn SubscriberAttention.new() -> SubscriberAttention { SubscriberAttention {} }

internal inline fn SubscriberAttention.begin_read(edit self) { @last_seen = none }

pub SubscriberAttention is Attention {
  inline fn see(edit self, now: MonotonicTime) {
    @attended += now - (@last_seen else now)
    @last_seen = now
  }

  fn look(
    edit self,
    screen: Screen,
    now: MonotonicTime,
    need: Need,
    read_pulse: nonblocking fn() -> Duration,
  ) -> Look {
    @see(now)
    if need is not :nothing { @is_needed = true }
    away = all_time_until(now) - @attended
    held_up = match need {
      :nothing | :reads => 0s
      :thread if screen.thread is not none => away
      :thread | :any_thread => read_pulse()
    }

    Look { now, is_by_screen: true, away, held_up }
  }
}

// A producer on that thread can't see its screen's reads, so it has only the pulse to go by.
internal data ProducerAttention { thread: Thread }

pub ProducerAttention is Attention {
  inline fn see(edit self, _now: MonotonicTime) {}

  fn look(
    edit self,
    screen: Screen,
    now: MonotonicTime,
    need: Need,
    read_pulse: nonblocking fn() -> Duration,
  ) -> Look {
    may_be_held_up = need is :thread | :any_thread or screen.may_be_on(@thread)
    Look { now, away: all_time_until(now), held_up: if may_be_held_up { read_pulse() } else { 0s } }
  }
}

fn all_time_until(now: MonotonicTime) -> Duration { now - MonotonicTime.distant_past() }

internal fn Screen.read_pulse<C: Cargo>(self, now: MonotonicTime, limit: Duration) -> Duration {
  Hub<C>.read_pulse(@pulse else panic("a graph with a timer has a pulse"), now, limit)
}

// Runs a subscriber, and beats its pulse meanwhile if it needs one.
internal fn as_screen<C: Cargo, R: Owned, E>(team: Team, work: fn(Screen) -> R fails E) -> R
    fails E {
  if not C.has_timer() { return work(Screen { team }) }

  (pulse, key) = Hub<C>.open_pulse(Hub<C>.deal_stripe(0), tasks.current_unit())
  screen = Screen { team, thread: if team is :plain { own_thread<C>() } else { 0 }, pulse }
  result = tasks.cancel_when(() => work(screen), () => beat<C>(pulse, key)) catch failure {
    Hub<C>.close_pulse(pulse)
    fail failure
  }

  Hub<C>.close_pulse(pulse)
  result
}

fn beat<C: Cargo>(pulse: Int, key: tasks.Notify) {
  while not tasks.is_canceled() and C.now() is some(now) { _ = key.wait(Hub<C>.beat(pulse, now)) }
}

// A package can't ask which thread it's on, but each thread's tasks share a unit of work, unless
// they're in a smaller one.
fn own_thread<C: Cargo>() -> Thread? {
  unit = tasks.current_unit()
  threads = List.filled_by(Hub<C>.layout(0).thread_count, thread => thread)
  if threads.filter(thread => Hub<C>.has_unit(thread, unit)) is [only] { only } else { none }
}
