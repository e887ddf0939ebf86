// Retry: a stream that fails is made again, after a pause.
import ../alarms { Alarm }
import ../budget { Budget }
import ../calls { ask_hub }
import ../cargo { Either, Link, call_left }
import ../demand { Emit, Failure, Items, Status, Stream, max_steps }
import ../faults { failed_with, interrupted }
import ../layout { Address }
import ../timers { Timing, clear_alarm, read_clock, set_alarm }

// Where each attempt comes from. It's chosen by type, so that neither form pays for the other.
pub trait Attempts<S: Stream>: Owned {
  internal make(self, number: Int, passed_on: Int) -> S uses nothing

  // Whether an attempt can go on from where the items so far left off.
  internal can_resume(self) -> Bool uses nothing
}

pub data MadeBy<S: Stream> { attempt: fn(Int, Int) -> S }

pub MadeBy<S: Stream> is Attempts<S> {
  inline fn make(self, number: Int, passed_on: Int) -> S { @attempt(number, passed_on) }
  inline fn can_resume(self) -> Bool { true }
}

// The original is never run itself. A stored call couldn't hold it unless it had `==`.
pub data CopiesOf<S: Copy + Stream> { original: S }

pub CopiesOf<S: Copy + Stream> is Attempts<S> {
  fn make(self, _number: Int, _passed_on: Int) -> S { @original }
  inline fn can_resume(self) -> Bool { false }
}

pub type Retrying<S: Stream, A: Attempts<S>> {
  attempts: A,
  is_worth_retrying: fn(Failure) -> Bool,
  backoff: Backoff,
  stage: Stage<S> = :due,
  attempts_made: Size = 0,
  passed_on: Int = 0,
}

type Stage<S: Stream> = due | running(S) | pausing(Pause)

// The board is never read. It's there so that the hub wakes the reader if it's stopped.
type Pause { alarm: Alarm, board: Address }

// `retries` counts those since the last item, and `last_pause` is the one before the latest.
type Backoff {
  max_retries: Size,
  first_pause: Duration,
  longest_pause: Duration,
  retries: Size = 0,
  last_pause: Duration = 0s,
}

pub fn Retrying.new(
  take attempts: A,
  max_retries: Size,
  first_pause: Duration,
  longest_pause: Duration,
  take is_worth_retrying: fn(Failure) -> Bool,
) -> Retrying<S, A> {
  Retrying {
    attempts,
    is_worth_retrying,
    backoff: Backoff { max_retries, first_pause, longest_pause },
  }
}

pub Retrying<S: Stream, A: Attempts<S>> is Items, Stream {
  Item = S.Item
  Cargo = Either<S.Cargo, Timing>

  // With no pause, what one attempt leaves of the request is passed to the next.
  fn pull(
    edit self,
    wanted: Size,
    edit budget: Budget,
    emit: Emit<S.Item>,
    link: Link<Either<S.Cargo, Timing>>,
  ) -> Status {
    var missing: Int = wanted
    for _ in 0..max_steps {
      if @stage is :pausing(pause) {
        if is_hub_stopped(link) { return :ended(failed_with(interrupted)) }
        if read_clock(link) < pause.alarm.due { return :waiting }
        @release(link)
      }

      if @stage is :due {
        @attempts_made += 1
        @stage = :running(@attempts.make(@attempts_made, @passed_on))
        budget.spend(1)
      }

      :running(stream) = edit @stage else panic("an attempt has been made")
      status = stream.pull(
        missing,
        edit budget,
        item => {
          missing -= 1
          @passed_on += 1
          @backoff.start_afresh()
          emit(item)
        },
        (call, edit cargo) => call_left(link, call, edit cargo),
      )

      // If an earlier attempt used up the request, a pull of 0 doesn't show that it has no items.
      if status is :waiting and missing < wanted { return :ready }
      :ended(:failed(fault)) = status else return status
      if @passed_on > 0 and not @attempts.can_resume() { return status }
      failure = fault.recoverable() else return status
      if not @is_worth_retrying(failure) { return status }
      length = @backoff.next_pause() else return status
      @release(link)
      @stage = :pausing(Pause.begin(length, link))
      budget.spend(1)
      if budget.is_spent() { break }
    }

    :ready
  }

  fn cancel(edit self, link: Link<Either<S.Cargo, Timing>>) { @release(link) }
}

// Gives up the attempt or the pause that it has, if any.
fn Retrying.release(edit self, link: Link<Either<S.Cargo, Timing>>) {
  match edit @stage {
    :due => {}
    :running(stream) => stream.cancel((call, edit cargo) => call_left(link, call, edit cargo))
    :pausing(pause) => pause.end(link)
  }

  @stage = :due
}

inline fn Backoff.start_afresh(edit self) { @retries = 0 }

// Counts a retry and returns the pause before it, or returns none if they have run out.
fn Backoff.next_pause(edit self) -> Duration? {
  if @retries >= @max_retries { return none }
  uncapped = if @retries == 0 { @first_pause } else { @last_pause * 2 }
  @last_pause = max(min(uncapped, @longest_pause), 0s)
  @retries += 1
  @last_pause
}

fn Pause.begin<C: Owned>(length: Duration, link: Link<C>) -> Pause {
  :board(board) = ask_hub(link, :open_board(none)) else panic("a board always opens")
  Pause { alarm: set_alarm(link, read_clock(link) + length), board }
}

fn Pause.end<C: Owned>(self, link: Link<C>) {
  clear_alarm(link, @alarm)
  _ = ask_hub(link, :close_board(@board))
}

fn is_hub_stopped<C: Owned>(link: Link<C>) -> Bool { ask_hub(link, :look_for_stop) is :stopped }

// What proofs/recovery.stet and proofs/attempts.stet need to see.
pub spec fn Retrying.is_due(self) -> Bool { @stage is :due }
pub spec fn Retrying.attempt_count(self) -> Int { @attempts_made }
pub spec fn Retrying.item_count(self) -> Int { @passed_on }

pub spec fn Retrying.attempt_for(self, number: Int, passed_on: Int) -> S {
  @attempts.make(number, passed_on)
}

pub spec fn Retrying.running_stream(self) -> S? {
  if @stage is :running(stream) { stream } else { none }
}
