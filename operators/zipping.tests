import tasks
import ../cargo { NoCargo }
import ../demand { from_list, from_source, range, unlimited }
import ../helpers {
  Flood, Received, RequestLog, Requests, Step, broken, collect, is_odd, numbers, read_all, run,
  scripted, thread_count,
}
import ../hub { Hub }

with Requests = RequestLog {}

test "items of different types are paired across threads, in any order of tasks" {
  stream = range(0, 100).on_thread(1, 2).zip(from_list<Text>(["a", "b", "c"]).on_thread(2, 1))
  received = simulate(only: [], () => collect(stream.on_thread(1, 2), 1))
  expect received == Received { items: [(0, "a"), (1, "b"), (2, "c")] }
}

test "a failure waits for the items before it to be paired" {
  stream = from_list([1, 2], broken)
    .zip(scripted([:pause(1s), :send(7), :pause(1s), :send(8), :pause(1h)]))
  expect collect(stream, each(1, unlimited))
    == Received { items: [(1, 7), (2, 8)], failure: broken }
}

test "a failure beyond the shorter side's end is never reached" {
  expect collect(from_list([1, 2], broken).zip(range(0, 1))) == Received { items: [(1, 0)] }
}

test "if both sides end together, a failure wins" {
  expect collect(from_list([1], broken).zip(range(0, 1))).failure == broken
  expect collect(range(0, 1).zip(from_list([1], broken))).failure == broken
}

test "a fast side doesn't run away from a silent one" {
  stream = from_source(Flood {}, 1, buffer: 8).zip(scripted([:pause(1h)]))
  with Hub = stream.hub(thread_count) {
    run(stream, (edit subscription) => {
      subscription.request(unlimited)
      expect tasks.limit_waits(
        1m,
        () => subscription.next_batch(4),
      ) fails tasks.CancelReason.timed_out
      expect Requests.all().sum() == 8 + 4
    })
  }
}

test "next pairs the items that a batch left waiting, whichever side is the slow one" {
  fast = scripted(numbers(0, 40).map(number => Step.send(number)))
  slow = scripted([Step.pause(1m)] + numbers(0, 40).map(number => Step.send(number)), 2)
  stream = each(fast.zip(slow), slow.zip(fast))
  with Hub = stream.hub(thread_count) {
    run(stream, (edit pairs) => {
      _ = pairs.try_next()
      _ = tasks.sleep(1s)
      pairs.request(unlimited)
      expect tasks.limit_waits(1s, () => pairs.next_batch(8)) fails tasks.CancelReason.timed_out
      _ = tasks.sleep(1h)
      expect read_all(edit pairs).items == numbers(0, 40).map(number => (number, number))
    })
  }
}

test "a huge batch doesn't let a fast side run away either" {
  stream = from_source(Flood {}, 1, buffer: 256).zip(scripted([:pause(1h)]))
  with Hub = stream.hub(thread_count) {
    run(stream, (edit subscription) => {
      subscription.request(unlimited)
      expect tasks.limit_waits(
        1m,
        () => subscription.next_batch(100_000),
      ) fails tasks.CancelReason.timed_out
      expect Requests.all().sum() == 256 + 1024
    })
  }
}

// Has nothing for its first pull. After that it has one item for each, and says that it's waiting.
data Late { has_begun: Bool = false }

Late is Items, Stream {
  Item = Int
  Cargo = NoCargo

  fn pull(
    edit self,
    wanted: Size,
    edit budget: Budget,
    emit: Emit<Int>,
    _link: Link<NoCargo>,
  ) -> Status {
    if replace(edit @has_begun, true) and wanted > 0 { emit(7) }
    :waiting
  }
}

test "a zip that has used up one side's items isn't waiting, since that side may have an end" {
  var pairs = from_list([1, 2]).filter(is_odd).zip(Late {}), budget = Budget.new()
  statuses = List.filled_by(3, _ => pairs.pull(1, edit budget, _ => {}, (_, edit _cargo) => :done))
  expect statuses == [:ready, :ready, :ended(:complete)]
}
