import ./demand { Failure, Range, from_list, range }
import ./helpers { is_negative }

with Hub = range(0, 0).hub(1), Hub = from_list<Text>([]).hub(1)

test "nothing arrives before it's requested, and requests add up" {
  range(0, 10).subscribe((edit numbers) => {
    expect numbers.try_next() is none
    numbers.request(1)
    numbers.request(1)
    expect numbers.try_next() == :item(0)
    expect numbers.try_next() == :item(1)
    expect numbers.try_next() is none and not numbers.is_over
  })
}

test "completion needs no request, and nothing follows it" {
  range(0, 1).subscribe((edit numbers) => {
    numbers.request(1)
    expect numbers.try_next() == :item(0)
    expect numbers.try_next() == :complete
    numbers.request(5)
    expect numbers.try_next() is none and numbers.is_over
  })
}

test "a failure waits behind the items before it, and nothing follows it" {
  offline = Failure { code: "offline" }
  from_list<Text>(["a"], offline).subscribe((edit letters) => {
    expect letters.try_next() is none
    letters.request(9)
    expect letters.try_next() == :item("a")
    expect letters.try_next() == :failed(offline)
    expect letters.try_next() is none and letters.is_over
  })
}

test "an empty or backward range completes at once" {
  range(5, each(5, 0, Int.min_value()))
    .subscribe((edit numbers) => { expect numbers.try_next() == :complete })
}

test "the largest requests and ranges don't overflow" {
  last = Int.max_value() - 1
  range(last, last + 1).subscribe((edit numbers) => {
    numbers.request(unlimited)
    numbers.request(unlimited)
    expect numbers.try_next() == :item(last)
    expect numbers.try_next() == :complete
  })
}

test "next returns none and doesn't wait when nothing is outstanding" {
  range(0, 10).subscribe((edit numbers) => expect numbers.next() is none)
}

test "a batch is limited by the requests, and by its own size" {
  range(0, 10).subscribe((edit numbers) => {
    numbers.request(5)
    expect numbers.next_batch(3) == :item([0, 1, 2]) and numbers.outstanding == 2
    expect numbers.next_batch() == :item([3, 4])
    expect numbers.next_batch() is none
    numbers.request(99)
    expect numbers.next_batch() == :item([5, 6, 7, 8, 9])
    expect numbers.next_batch() == :complete
    expect numbers.next_batch() is none
  })
}

test "a subscriber that never has to wait still notices its deadline" {
  range(0, Int.max_value()).subscribe((edit numbers) => {
    numbers.request(unlimited)
    expect numbers.next() == :item(0)
    expect tasks.limit_waits(1s, () => {
      _ = tasks.sleep(1m)
      for _ in 0..items_between_yields { _ = numbers.next() }
    }) fails CancelReason.timed_out
  })
}

test "nothing follows a cancel" {
  range(0, 10).subscribe((edit numbers) => {
    numbers.request(5)
    numbers.cancel()
    expect numbers.try_next() is none and numbers.next() is none and numbers.is_over
  })
}

expect "{Failure { code: "offline" }}" == "offline"
expect "{Failure { code: "http", message: "status 503" }}" == "http: status 503"

// A caller's list of ports needs only the hub for these.
fn peek_and_leave(edit numbers: Subscription<Range>) -> Signal<Int>? uses Hub {
  signal = numbers.try_next()
  numbers.cancel()
  range(0, 0).stop()
  signal
}

test "the calls that never wait can be made by code that only uses the hub" {
  expect range(0, 0).subscribe(peek_and_leave) == :complete
}

test "a deadline around a whole subscription is reported as one, and only if it passes" {
  stream = range(0, 0).filter(is_negative)
  with Hub = stream.hub(1) {
    simulate(only: [], () => {
      expect tasks.within(1m, () => stream.subscribe((edit _screen) => tasks.sleep(1s)))
        == :whole(:woke)
      expect tasks.limit_waits(1m, () => stream.subscribe((edit _screen) => tasks.sleep(1h)))
        == :timed_out
    })
  }
}

test "a deadline around a whole subscription is reported as one by a read that's busy" {
  stream = range(0, Int.max_value()).filter(is_negative)
  with Hub = stream.hub(1) {
    expect tasks.limit_waits(50ms, () => stream.subscribe((edit screen) => {
      screen.request(1)
      screen.next()
    })) fails CancelReason.timed_out
  }
}
