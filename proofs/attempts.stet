// Every attempt of the short retry starts from the stream that it was given, and a stream that
// doesn't fail is run just once, as it would be without the retry. Its items all come from
// one attempt.
part of proved

pub type ShortRetry = Rerun<Arbitrary>

// Whichever attempt comes next, it starts as `given`.
spec fn starts_from(retry: ShortRetry, given: Arbitrary) -> Bool {
  every number: Int {
    every passed_on: Int { identical(retry.attempt_for(number, passed_on), given) }
  }
}

pub fn retry_given(
  given: Arbitrary,
  max_retries: Size,
  first: Duration,
  longest: Duration,
) -> ShortRetry {
  claim starts_from(result, given) and result.is_due() and result.attempt_count() == 0
  claim has_given(result, 0)

  given.retry(max_retries, first, longest)
}

// Whatever its attempts do, the stream that it was given stays as it was.
pub fn pull_retry(
  edit retry: ShortRetry,
  given: Arbitrary,
  wanted: Size,
  edit budget: Budget,
  link: TimerLink,
) {
  proved require starts_from(retry, given)
  claim starts_from(retry, given)

  _ = retry.pull(wanted, edit budget, _ => {}, link)
}

spec fn fails_next(stream: Arbitrary) -> Bool {
  stream.turns.last()?.status is some(:ended(:failed(_)))
}

// What one pull passed on, and the end that it found, if any.
pub data Pulled { items: List<Numbered>, end: End? }

fn end_of(status: Status) -> End? {
  if status is :ended(end) { end } else { none }
}

// Makes the same pull of `alone` and of a retry that's running its twin, or is about to.
pub fn pull_with_and_without(
  edit retry: ShortRetry,
  edit alone: Arbitrary,
  wanted: Size,
  edit budget: Budget,
  link: TimerLink,
  plain_link: Link<NoCargo>,
) -> (Pulled, Pulled) {
  spec before = old retry
  spec start = old alone

  proved require not fails_next(alone)
  proved require if retry.is_due() {
    starts_from(retry, alone)
  } else {
    identical(retry.running_stream(), alone)
  }

  claim retry.attempt_count() == before.attempt_count() + if before.is_due() { 1 } else { 0 }
  claim identical(result.0.end, result.1.end)
  claim identical(result.0.items, result.1.items)
  claim identical(retry.running_stream(), alone)

  var plain = List<Numbered>(), retried = List<Numbered>(), plain_budget = Budget.new()
  plain_status = alone.pull(wanted, edit plain_budget, item => {
    invariant are_next_items(plain, start)

    plain.push(item)
  }, plain_link)

  status = retry.pull(
    wanted,
    edit budget,
    item => retried.push(item),
    (call, edit cargo) => {
      // It never goes round its loop a second time.
      invariant retried.is_empty() and identical(retry, before)

      link(call, edit cargo)
    },
  )

  prove plain.size == alone.passed_on - start.passed_on
  prove identical(retry.running_stream(), alone)
  prove retried.size == plain.size
  prove every i in 0..plain.size { identical(retried[i], plain[i]) }
  (
    Pulled { items: retried, end: end_of(status) },
    Pulled { items: plain, end: end_of(plain_status) },
  )
}

spec fn are_next_items(items: List<Numbered>, stream: Arbitrary) -> Bool {
  every i in 0..items.size {
    items[i].source == stream.source and items[i].number == stream.passed_on + i
  }
}

// The attempt that's running is the one that gave all `count` of the items so far.
spec fn has_given(retry: ShortRetry, count: Int) -> Bool {
  retry.item_count() == count and count == (retry.running_stream()?.passed_on else 0)
}

// Each attempt numbers its items from 0, so one from a second attempt would be out of turn. This
// returns whether any was.
pub fn watch_items(
  edit retry: ShortRetry,
  edit count: Int,
  given: Arbitrary,
  wanted: Size,
  edit budget: Budget,
  link: TimerLink,
) -> Bool {
  proved require starts_from(retry, given) and given.passed_on == 0 and has_given(retry, count)
  claim has_given(retry, count)
  claim not result

  var is_repeated = false
  _ = retry.pull(wanted, edit budget, item => {
    if item.number != count { is_repeated = true }
    count += 1
  }, link)

  is_repeated
}
