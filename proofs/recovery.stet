// A retry or a fallback has at most one stream open at a time, and passes on nothing more from one
// that it has given up.
//
// Its streams are numbered from 1, in the order that it makes them. Each pull and each cancel is
// that of the first stream that hasn't been canceled, and no item is from one that an earlier pull
// gave up.
part of proved

// Tells its link of each pull and cancel, by calls that no operator makes for itself. Its items are
// its own number.
pub data Reporting { number: Size, stream: Arbitrary }

pub Reporting is Items, Stream {
  Item = Size
  Cargo = NoCargo

  fn pull(
    edit self,
    wanted: Size,
    edit budget: Budget,
    emit: Emit<Size>,
    link: Link<NoCargo>,
  ) -> Status {
    _ = ask_hub(link, :collect(@number, nowhere))
    @stream.pull(wanted, edit budget, _ => emit(@number), link)
  }

  fn cancel(edit self, link: Link<NoCargo>) { _ = ask_hub(link, :close(@number, nowhere)) }
}

const nowhere = Address { stripe: 0, at: 0 }

// `turn` is the number of the first stream that hasn't been canceled.
pub data Turns { turn: Int, is_kept: Bool = true }

fn Turns.see_call(edit self, call: Call) {
  if call is :hub(:collect(number, _) | :close(number, _)) and number != @turn { @is_kept = false }
  if call is :hub(:close(_, _)) { @turn += 1 }
}

pub type AnyFallback = WithFallback<Reporting, Reporting>

spec fn fallback_turn(fallback: AnyFallback) -> Int {
  if fallback.current_stream() is :left(_) { 1 } else { 2 }
}

spec fn is_fallback_numbered(fallback: AnyFallback) -> Bool {
  match fallback.current_stream() {
    :left(first) => first.number == 1
    :right(second) => second.number == 2
  }
}

// This and `watch_retry` return whether an item came from a stream that had been given up.
pub fn watch_fallback(
  edit fallback: AnyFallback,
  edit turns: Turns,
  wanted: Size,
  edit budget: Budget,
  link: PairLink,
) -> Bool {
  proved require every failure: Failure { fallback.replacement_for(failure).number == 2 }
  proved require turns.is_kept and turns.turn == fallback_turn(fallback)
  proved require is_fallback_numbered(fallback)
  claim turns.is_kept and turns.turn == fallback_turn(fallback) and is_fallback_numbered(fallback)
  claim not result

  first = turns.turn
  var is_stale = false
  _ = fallback.pull(
    wanted,
    edit budget,
    number => if number < first { is_stale = true },
    (call, edit cargo) => {
      turns.see_call(call)
      link(call, edit cargo)
    },
  )

  is_stale
}

pub type AnyRetry = Retried<Reporting>

// It's the turn of the attempt that's running, or else of the next.
spec fn is_retry_at(retry: AnyRetry, turn: Int) -> Bool {
  if retry.running_stream() is some(stream) {
    turn == retry.attempt_count() and stream.number == turn
  } else {
    turn == retry.attempt_count() + 1
  }
}

pub fn watch_retry(
  edit retry: AnyRetry,
  edit turns: Turns,
  wanted: Size,
  edit budget: Budget,
  link: TimerLink,
) -> Bool {
  proved require every number: Size {
    every passed_on: Int { retry.attempt_for(number, passed_on).number == number }
  }

  proved require turns.is_kept and is_retry_at(retry, turns.turn)
  claim turns.is_kept and is_retry_at(retry, turns.turn)
  claim not result

  first = turns.turn
  var is_stale = false
  _ = retry.pull(
    wanted,
    edit budget,
    number => if number < first { is_stale = true },
    (call, edit cargo) => {
      turns.see_call(call)
      link(call, edit cargo)
    },
  )

  is_stale
}

// The short retry's attempts all start alike, so each asks its link for a number at its first pull.
// One that wasn't a fresh copy would have an old number, and so be out of turn.
pub data Unnumbered { has_number: Bool, reporting: Reporting }

pub Unnumbered is Items, Stream {
  Item = Size
  Cargo = NoCargo

  fn pull(
    edit self,
    wanted: Size,
    edit budget: Budget,
    emit: Emit<Size>,
    link: Link<NoCargo>,
  ) -> Status {
    if not @has_number and ask_hub(link, :request(nowhere, 0)) is :owed(number) {
      @reporting.number = number
      @has_number = true
    }

    @reporting.pull(wanted, edit budget, emit, link)
  }

  fn cancel(edit self, link: Link<NoCargo>) { @reporting.cancel(link) }
}

spec fn is_short_retry_at(retry: Rerun<Unnumbered>, turn: Int, started: Int) -> Bool {
  if retry.running_stream() is some(stream) {
    turn == started and stream.has_number and stream.reporting.number == turn
  } else {
    turn == started + 1
  }
}

pub fn watch_short_retry(
  edit retry: Rerun<Unnumbered>,
  edit turns: Turns,
  edit started: Size,
  wanted: Size,
  edit budget: Budget,
  link: TimerLink,
) -> Bool {
  proved require every number: Int {
    every passed_on: Int { not retry.attempt_for(number, passed_on).has_number }
  }

  proved require turns.is_kept and is_short_retry_at(retry, turns.turn, started)
  claim turns.is_kept and is_short_retry_at(retry, turns.turn, started)
  claim not result

  first = turns.turn
  var is_stale = false
  _ = retry.pull(
    wanted,
    edit budget,
    number => if number < first { is_stale = true },
    (call, edit cargo) => {
      turns.see_call(call)
      if call is not :hub(:request(_, _)) { return link(call, edit cargo) }
      started += 1
      :owed(started)
    },
  )

  is_stale
}
