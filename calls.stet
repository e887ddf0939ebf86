// What a stream can ask through its link, and how the hub carries out its share of that.
import tasks { Notify, UnitId }
import ./alarms { Alarm }
import ./attention { Look, Need, Screen }
import ./board { Listener }
import ./cargo { Cargo, Link }
import ./demand { End, Thread }
import ./hub { Hub }
import ./lane { Collection }
import ./layout { Address }

// A call is for the hub, or for the task that's reading the stream, which is in reader.stet. Both
// kinds take the one link, so that an operator has only one closure to pass on.
//
// A lane, a board or an alarm that's given no listener reports to that task.
internal type Call = hub(HubCall) | reader(ReaderCall)

// Each of these makes its changes under one lock at a time, and may exchange the call's cargo.
//
// - `open`: the cargo is a job for that thread, which may deliver that many items.
// - `request`: the producer may deliver that many more items.
// - `collect`: the cargo is a buffer of spent items, which is swapped for the delivered items, if
//   any.
// - `close`: the cargo is set to whatever the lane held.
// - `deliver`: the cargo holds that many items, and comes back with only spent ones.
// - `look_for_stop`: the reply is `stopped` if the hub is. If it's stopped later, whoever listens
//   to an open board is told.
internal type HubCall =
  | open(Thread, Size, Listener?)
  | request(Address, Size)
  | collect(Thread, Address)
  | close(Thread, Address)
  | deliver(Address, Size, End?)
  | open_board(Listener?)
  | read_board(Address)
  | close_board(Address)
  | look_for_stop

// These are about the reader's own time and screen, and have no cargo.
//
// - `look`: a timeout with that need and that limit reads the clock.
// - `may_hold_screen`: the reply says whether the screen may be on that thread.
// - `set_alarm`: the stream has news at that time, unless it clears the alarm first.
// - `ring_alarms`, `time_to_alarm`: a producer makes these before it pulls, and before it waits.
internal type ReaderCall =
  | read_clock
  | look(Need, Duration)
  | may_hold_screen(Thread)
  | set_alarm(MonotonicTime, Listener?)
  | clear_alarm(Alarm)
  | ring_alarms
  | time_to_alarm

// A link has one type of result, and each caller matches just the cases that it expects.
//
// - `opened`: the new lane, and whether the hub has stopped or the calls that may run it have left.
// - `no_such_thread`: no lane was opened, since the hub doesn't have that thread.
// - `collected`: how many items have come, and what follows them.
// - `owed`: answers a delivery with the number of items that are requested and not delivered.
internal type Reply =
  | done
  // From the hub.
  | opened(Address, Bool)
  | no_such_thread
  | collected(Size, Collection)
  | owed(Size)
  | closed
  | board(Address)
  | posted(List<u32>)
  | stopped
  // From the reader.
  | time(MonotonicTime)
  | looked(Look)
  | may_hold_screen(Bool)
  | alarm(Alarm)
  | time_left(Duration)

// These two make a call that has no cargo.
internal inline fn ask_hub<C: Owned>(link: Link<C>, take call: HubCall) -> Reply {
  var cargo: C? = none
  link(:hub(call), edit cargo)
}

internal inline fn ask_reader<C: Owned>(link: Link<C>, take call: ReaderCall) -> Reply {
  var cargo: C? = none
  link(:reader(call), edit cargo)
}

// The key that the calling task waits on, its unit of work, and the screen that it's working for.
internal data Caller { key: Notify, unit: UnitId, screen: Screen = Screen {} }

// Makes a call of the hub, and does whatever that leaves to do. `wake` wakes the tasks that wait on
// a key.
internal inline fn carry_out<C: Cargo>(
  caller: Caller,
  wake: fn(Notify),
  take call: HubCall,
  edit cargo: C?,
) -> Reply {
  // Whatever a lane leaves to its caller is done.
  claim after Hub<C>.deliver returned delivery { delivery?.to_wake is none or tell called }
  claim after Hub<C>.collect returned (_, found) { found is not :ended(_) or Hub<C>.release called }
  claim after Hub<C>.close returned closing { closing is not :release or Hub<C>.release called }

  // A lane is released only by a call that has freed it.
  claim before Hub<C>.release {
    Hub<C>.collect returned (_, :ended(_)) or Hub<C>.close returned :release
  }

  match take call {
    :open(thread, count, listener) => {
      lease = Hub<C>.reserve(thread, caller.unit, caller.screen.team) else return :no_such_thread
      has_stopped = Hub<C>.open(
        lease.lane.stripe,
        lease,
        listener else :task(caller.key),
        caller.screen,
        count,
        edit cargo,
      )
      :opened(lease.lane, has_stopped)
    }
    :request(lane, count) => {
      Hub<C>.request(lane.stripe, lane.at, count)
      :done
    }
    :collect(thread, lane) => {
      (count, found) = Hub<C>.collect(lane.stripe, lane.at, edit cargo)
      if found is :ended(_) { Hub<C>.release(thread, lane) }
      :collected(count, found)
    }
    :close(thread, lane) => {
      if Hub<C>.close(lane.stripe, lane.at, edit cargo) is :release { Hub<C>.release(thread, lane) }
      :done
    }
    :deliver(lane, count, end) => {
      delivery = Hub<C>.deliver(lane.stripe, lane.at, count, end, edit cargo) else return :closed
      if delivery.to_wake is some(consumer) { tell<C>(consumer, wake) }
      :owed(delivery.owed)
    }
    :open_board(listener) => {
      stripe = Hub<C>.deal_stripe(0)
      :board(Address {
        stripe,
        at: Hub<C>.open_board(stripe, listener else :task(caller.key), caller.unit),
      })
    }
    :read_board(board) => :posted(Hub<C>.read_board(board.stripe, board.at))
    :close_board(board) => {
      Hub<C>.close_board(board.stripe, board.at)
      :done
    }
    :look_for_stop => if Hub<C>.is_stopped(0) { :stopped } else { :done }
  }
}

// Passes news down through the merges on its way, to the task that reads them.
internal fn tell<C: Cargo>(first: Listener, wake: fn(Notify)) {
  var listener = first
  loop {
    match listener {
      :task(key) => return wake(key)
      :merge(board, input) => listener = Hub<C>.post(board.stripe, board.at, input) else return
    }
  }
}

internal fn tell_all<C: Cargo>(listeners: [Listener]) {
  for listener in listeners { tell<C>(listener, key => Hub<C>.wake(0, key)) }
}
