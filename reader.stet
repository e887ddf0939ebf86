// A task that reads a graph: a subscriber, or the producer of a crossing. It's at the far end of
// its streams' links, and keeps their time.
import tasks { Notify }
import ./alarms { Alarms }
import ./attention { Attention }
import ./calls { Call, Caller, ReaderCall, Reply, tell }
import ./cargo { Cargo }

internal data Reader<C: Cargo, A: Attention> {
  caller: Caller,
  attention: A,
  alarms: Alarms = Alarms.new(),
}

// Answers a call from one of its streams. `wake` wakes the tasks that wait on a key.
internal inline fn Reader.answer(
  edit self,
  wake: fn(Notify),
  take call: Call,
  edit cargo: C?,
) -> Reply {
  match take call {
    :hub(sent) => calls.carry_out(@caller, wake, sent, edit cargo)
    :reader(own) => @answer_own(own)
  }
}

inline fn Reader.answer_own(edit self, call: ReaderCall) -> Reply {
  match call {
    :read_clock => :time(read_clock<C>())
    :look(need, limit) => {
      now = read_clock<C>()
      screen = @caller.screen
      :looked(@attention.look(screen, now, need, () => screen.read_pulse<C>(now, limit)))
    }
    :may_hold_screen(thread) => :may_hold_screen(@caller.screen.may_be_on(thread))
    :set_alarm(due, listener) => :alarm(@alarms.set(due, listener else :task(@caller.key)))
    :clear_alarm(alarm) => {
      @alarms.clear(alarm)
      :done
    }
    :ring_alarms => {
      @ring_alarms()
      :done
    }
    :time_to_alarm => :time_left(@time_to_alarm())
  }
}

inline fn read_clock<C: Cargo>() -> MonotonicTime {
  C.now() else panic("a stream that has a timer says so in its cargo")
}

// Notes that it's still in its read, and returns the time. That only matters while it has an alarm,
// so otherwise the clock isn't read.
internal inline fn Reader.attend(edit self) -> MonotonicTime? {
  if @alarms.is_empty() { return none }
  now = try C.now()
  @attention.see(now)
  now
}

// Has the merges look again at each input whose alarm is due. Their task is this one, which is
// about to pull them, so it isn't woken.
internal inline fn Reader.ring_alarms(edit self) {
  now = @attend() else return
  while @alarms.take_due(now) is some(listener) {
    tell<C>(listener, _ => {})
  }
}

// How long it may wait, if nothing wakes it.
internal inline fn Reader.time_to_alarm(self) -> Duration {
  due = @alarms.next_due() else return forever
  now = C.now() else return forever
  max(due - now, 0s)
}
