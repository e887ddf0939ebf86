// A timeout never comes until its stream has been asked for an item, and has given none for the
// whole limit. The time that it was kept waiting by its screen doesn't count.
part of proved

pub type AnyTimeout = Timed<Arbitrary>

// What a pull passed on and returned, and the first look at the clock that it took.
pub data Outcome { count: Int, status: Status, look: Look? }

// What the stream will say to its next pull.
spec fn next_status(timed: AnyTimeout) -> Status {
  timed.upstream_stream().turns.last()?.status else :waiting
}

spec fn has_work_waiting(timed: AnyTimeout) -> Bool {
  timed.said_ready()
    or next_status(timed) is :ready
    or (timed.upstream_stream().turns.last()?.steps else 0) > 0
}

// A screen isn't away for more time than has passed.
spec fn are_in_order(last: Look, look: Look) -> Bool {
  look.away - last.away <= look.now - last.now
}

pub fn read_timed(
  edit timed: AnyTimeout,
  wanted: Size,
  edit budget: Budget,
  link: TimerLink,
) -> Outcome {
  spec since = (old timed).clock_start()

  // An item clears the clock. Only a request that finds none starts it, at the time of that read.
  claim if result.count > 0 {
    timed.clock_start() is none
  } else if since is none and timed.clock_start() is not none {
    wanted > 0 and timed.clock_start() == result.look?.now
  } else {
    timed.clock_start() == since
  }

  // Whatever the stream has ready wins.
  claim result.count == min((old timed).upstream_stream().turns.last()?.ready else 0, wanted)
  claim if next_status(old timed) is :ended(_) { identical(result.status, next_status(old timed)) }

  // Any other end is a timeout.
  claim if result.status is :ended(_) and next_status(old timed) is not :ended(_) {
    wanted > 0
      and timed.clock_start() is some(start)
      and result.look is some(look)
      and look.now - start >= (old timed).time_limit()
      and look.now - start >= timed.time_allowed()
  }

  // Being slow to ask never causes one. The stream gets back the time that its screen held up a
  // source, and all the time that the screen was away if work was waiting.
  claim if result.count == 0
      and next_status(old timed) is not :ended(_)
      and (old timed).last_look() is some(last)
      and result.look is some(look)
      and are_in_order(last, look) {
    away = look.away - last.away
    was_kept_waiting = look.is_by_screen and has_work_waiting(old timed)
    owed = if was_kept_waiting { away } else { min(look.held_up - last.held_up, away) }
    timed.time_allowed() >= (old timed).time_allowed() + owed
  }

  claim if since is not none and result.count == 0 {
    timed.time_allowed() >= (old timed).time_allowed()
  }

  claim timed.time_limit() == (old timed).time_limit()

  var count = 0, reading: Look? = none
  status = timed.pull(
    wanted,
    edit budget,
    _ => count += 1,
    (call, edit cargo) => {
      is_reading = call is :reader(:look(_, _)) and reading is none
      reply = link(call, edit cargo)
      if is_reading and reply is :looked(look) { reading = look }
      reply
    },
  )

  Outcome { count, status, look: reading }
}
