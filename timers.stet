// How an operator reads the clock and sets an alarm, through its link.
import tasks { Notify }
import ./alarms { Alarm }
import ./attention { Look, Need }
import ./calls { Reply, ask_reader }
import ./cargo { Cargo, Link }
import ./layout { Address }

// The cargo of an operator that has a timer, beside that of its input. It's never sent.
pub type Timing {}

pub Timing is Cargo {
  fn absorb(edit self, edit _later: Timing) {}
  fn produce(edit self, _lane: Address, _wake: Notify, _link: Link<Timing>) {}
  fn now() -> MonotonicTime? uses Clock { Clock.monotonic() }
  inline fn has_timer() -> Bool { true }
}

internal fn read_clock<C: Owned>(link: Link<C>) -> MonotonicTime {
  :time(now) = ask_reader(link, :read_clock) else panic("the clock can always be read")
  now
}

internal fn look<C: Owned>(link: Link<C>, need: Need, limit: Duration) -> Look {
  :looked(seen) = ask_reader(link, :look(need, limit)) else panic("the clock can always be read")
  seen
}

// An operator that may leave an input unread while its reader waits passes that input's replies
// through this, with the number of times that it has done so. A timeout in the input sees the sum
// for all such operators below it. If that has changed between two of its pulls, then it wasn't
// being asked for items all the while. No count ever falls, so one change can't hide another.
internal inline fn with_breaks<C: Cargo>(take reply: Reply, breaks: Size) -> Reply {
  if C.has_timer() and edit reply is :looked(seen) { seen.breaks += breaks }
  reply
}

// A stream that says it's waiting is pulled again at `due`. It has to clear the alarm once it has
// no more use for it, and at the latest when it's canceled.
internal fn set_alarm<C: Owned>(link: Link<C>, due: MonotonicTime) -> Alarm {
  :alarm(alarm) = ask_reader(link, :set_alarm(due, none)) else panic("an alarm can always be set")
  alarm
}

internal fn clear_alarm<C: Owned>(link: Link<C>, alarm: Alarm) {
  _ = ask_reader(link, :clear_alarm(alarm))
}
