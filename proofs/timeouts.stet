// A timeout never comes until its stream has been asked for an item, and has given none for the
// whole limit.
part of proved

pub type AnyTimeout = Timed<Arbitrary>

// What a pull passed on and returned, and the first reading of the clock that it took.
pub data Outcome { count: Int, status: Status, now: MonotonicTime? }

// What the stream will say to its next pull.
spec fn next_status(timed: AnyTimeout) -> Status {
  timed.upstream_stream().turns.last()?.status else :waiting
}

pub fn read_timed(
  edit timed: AnyTimeout,
  wanted: Size,
  edit budget: Budget,
  link: TimerLink,
) -> Outcome {
  spec since = (old timed).clock_start()

  // An item clears the clock. Only a request that finds none starts it, at the time of that read.
  claim if result.count > 0 {
    timed.clock_start() is none
  } else if since is none and timed.clock_start() is not none {
    wanted > 0 and timed.clock_start() == result.now
  } else {
    timed.clock_start() == since
  }

  // Whatever the stream has ready wins.
  claim result.count == min((old timed).upstream_stream().turns.last()?.ready else 0, wanted)
  claim if next_status(old timed) is :ended(_) { identical(result.status, next_status(old timed)) }

  // Any other end is a timeout.
  claim if result.status is :ended(_) and next_status(old timed) is not :ended(_) {
    wanted > 0
      and timed.clock_start() is some(start)
      and result.now is some(now)
      and now - start >= (old timed).time_limit()
  }

  claim timed.time_limit() == (old timed).time_limit()

  var count = 0, reading: MonotonicTime? = none
  status = timed.pull(
    wanted,
    edit budget,
    _ => count += 1,
    (call, edit cargo) => {
      is_reading = call is :read_clock and reading is none
      reply = link(call, edit cargo)
      if is_reading and reply is :time(time) { reading = time }
      reply
    },
  )

  Outcome { count, status, now: reading }
}
