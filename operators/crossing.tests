import cores
import tasks
import ../demand { Failure, GraphCargo, Range, from_list, range, unlimited }
import ../helpers {
  Received, broken, collect, is_negative, is_odd, numbers, read_all, run, thread_count,
  while_serving,
}
import ../hub { Hub }

test "items cross in order, whatever the sizes of the buffer and the requests" {
  stream = range(0, 20).on_thread(1, buffer: each(1, 2, 3, 256))
  expect collect(stream, each(1, 3, unlimited)) == Received { items: numbers(0, 20) }
}

test "items and then a failure cross several threads, in any order of tasks" {
  stream = from_list(numbers(0, 7), broken).on_thread(1, 2).on_thread(2, 3).on_thread(0, 1)
  received = simulate(only: [], () => collect(stream, 2))
  expect received == Received { items: numbers(0, 7), failure: broken }
}

test "an end crosses without a request" {
  stream = from_list<Int>([], broken).on_thread(1)
  with Hub = stream.hub(thread_count) {
    run(stream, (edit subscription) => {
      _ = subscription.try_next()
      _ = tasks.sleep(1s)
      expect subscription.try_next() == :failed(broken)
    })
  }
}

test "canceling closes every lane upstream" {
  stream = range(0, 1000).on_thread(1, 4).on_thread(2, 4)
  with Hub = stream.hub(thread_count) {
    simulate(only: [], () => run(stream, (edit subscription) => {
      subscription.request(1)
      expect subscription.next() == :item(0) and stream.stats().open_lanes == 2
      subscription.cancel()
      _ = tasks.sleep(1m)
      expect stream.stats().open_lanes == 0
    }))
  }
}

test "a subscriber's failure stops the threads, and closes the lanes" {
  stream = range(0, 1000).on_thread(1, 4).on_thread(2, 4)
  with Hub = stream.hub(thread_count) {
    expect run(stream, (edit subscription) => {
      subscription.request(1)
      if subscription.next() is not none { fail broken }
    }) fails Failure { code: "broken", .. }

    expect stream.stats().open_lanes == 0
  }
}

test "each side is woken about once for every half of the buffer" {
  stream = range(0, 6400).on_thread(1, buffer: 128)
  with Hub = stream.hub(thread_count) {
    expect run(stream, (edit subscription) => read_all(edit subscription, 1)).items.size == 6400
    expect stream.stats().wakeups <= 2 * 6400 / 64 + 2
  }
}

test "several subscribers on several threads share a hub at the same time" {
  stream = range(0, 6).on_thread(1, 2)
  with Hub = stream.hub(threads: 2) {
    simulate(only: [], () => cores.each(2, thread => {
      tasks.limit_waits(1h, () => {
        _ = tasks.all(
          () => tasks.each_index(2, i => {
            received = stream.subscribe((edit own) => read_all(edit own, i + 1))
            expect received == Received { items: numbers(0, 6) }
          }),
          () => stream.serve(thread),
        )
      })
    }))
  }
}

test "a subscriber hears of it if the thread that feeds it stops serving" {
  stream = range(0, 1000).on_thread(1, 2)
  with Hub = stream.hub(threads: 2) {
    cores.each(2, thread => {
      if thread == 1 { return tasks.limit_waits(1s, () => stream.serve(1)) }
      stream.subscribe((edit subscription) => {
        _ = subscription.try_next()
        _ = tasks.sleep(1m)
        expect read_all(edit subscription) == Received { items: [0, 1], failure: interrupted }
      })
    })
  }
}

test "stopping the hub fails the subscribers that are waiting, and any that come later" {
  stream = range(0, 10).on_thread(0)
  with Hub = stream.hub(threads: 1) {
    (waiting, _) = tasks.all(
      () => stream.subscribe((edit subscription) => read_all(edit subscription)),
      () => {
        _ = tasks.sleep(1s)
        stream.stop()
      },
    )

    later = stream.subscribe((edit subscription) => read_all(edit subscription))
    expect waiting == Received { items: [], failure: interrupted } and later == waiting
  }
}

test "streams of different types share threads, with a hub for each" {
  digits = range(0, 3).on_thread(1)
  letters = from_list<Text>(["a", "b"]).on_thread(1)
  with Hub = digits.hub(threads: 2), Hub = letters.hub(threads: 2) {
    simulate(only: [], () => cores.each(2, thread => {
      _ = tasks.all(
        () => digits.run(thread, (edit own) => expect read_all(edit own).items == [0, 1, 2]),
        () => letters.run(thread, (edit own) => expect read_all(edit own).items == ["a", "b"]),
      )
    }))
  }
}

test "a screen that finishes doesn't stop another, whose stream differs only below its crossing" {
  short = range(0, 3).on_thread(1)
  long = range(0, 6).on_thread(1, 2).filter(is_odd)
  with Hub = short.hub(threads: 2), Hub = long.hub(threads: 2) {
    cores.each(2, thread => {
      _ = tasks.all(
        () => short.run(thread, (edit own) => expect read_all(edit own).items == [0, 1, 2]),
        () => long.run(thread, (edit own) => {
          _ = tasks.sleep(1m)
          expect read_all(edit own) == Received { items: [1, 3, 5] }
        }),
      )
    })
  }
}

test "the lanes of canceled streams are used again" {
  stream = range(0, 1000).on_thread(1, 4)
  with Hub = stream.hub(thread_count) {
    while_serving(stream, () => {
      for _ in 0..5 {
        stream.subscribe((edit subscription) => {
          subscription.request(1)
          expect subscription.next() == :item(0)
        })

        _ = tasks.sleep(1s)
      }

      expect Hub<GraphCargo<Crossed<Range>>>.census(1).lanes == 1
    })
  }
}

test "a producer that's busy with nothing to deliver still shares its thread" {
  stream =
    range(0, Int.max_value()).filter(is_negative).on_thread(0).merge(range(7, 8).on_thread(0))
  with Hub = stream.hub(threads: 1) {
    stream.run(0, (edit subscription) => {
      subscription.request(1)
      expect subscription.next() == :item(7)
    })
  }
}

// Answers as the hub would for a lane that delivers three items along with its end.
fn answer_with_last_batch(take call: Call, edit cargo: Parcel<Range>?) -> Reply {
  if call is :hub(:open(_, _, _)) { return :opened(Address { stripe: 0, at: 0 }, false) }
  cargo = :items([0, 1, 2])
  :collected(3, :ended(:complete))
}

test "a crossing that has ended keeps none of the items that a map has finished with" {
  var crossing = range(0, 3).on_thread(1), budget = Budget.new()
  expect crossing.sift(9, edit budget, item => item, answer_with_last_batch) is :waiting
  expect crossing.sift(9, edit budget, item => item, answer_with_last_batch) is :ended(:complete)
  crossing.cancel(answer_with_last_batch)
  expect crossing.spent == []
}
