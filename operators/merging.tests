import tasks
import ../demand { Range, from_list, from_source, merge_all, range, unlimited }
import ../helpers {
  Flood, Received, RequestLog, Requests, broken, collect, numbers, run, scripted, thread_count,
}
import ../hub { Hub }

with Requests = RequestLog {}

test "inputs take turns, an item or a batch at a time" {
  stream = merge_all([range(0, 4), range(10, 11), range(20, 23)])
  expect collect(stream, 1).items == [0, 10, 20, 1, 21, 2, 22, 3]
  with Hub = stream.hub(threads: 1) {
    stream.subscribe((edit subscription) => {
      subscription.request(unlimited)
      batches = List.filled_by(4, _ => subscription.next_batch(2))
      expect batches == [:item([0, 1]), :item([10, 20]), :item([2, 3]), :item([21, 22])]
    })
  }
}

test "a merge of nothing completes" {
  expect collect(merge_all<Range>([])) == Received { items: [] }
}

test "items come in the order of their arrival" {
  slow = scripted([:pause(10s), :send(1), :pause(20s), :send(3)])
  slower = scripted([:pause(20s), :send(2), :pause(20s), :send(4)])
  expect collect(slow.merge(slower)) == Received { items: [1, 2, 3, 4] }
}

test "each input's items stay in order, in any order of tasks" {
  stream =
    range(0, 5).on_thread(1, 2).merge(from_list([10, 11, 12]).on_thread(2, 1)).on_thread(1, 3)
  received = simulate(only: [], () => collect(stream, 2))
  expect received.items.filter(n => n < 10) == numbers(0, 5)
  expect received.items.filter(n => n >= 10) == [10, 11, 12] and received.failure is none
}

test "a failure ends the merge, and cancels the other inputs" {
  stream = scripted([:send(1), :pause(1h), :send(2)]).merge(scripted([:pause(1s), :break_down]))
  expect collect(stream, each(1, unlimited)) == Received { items: [1], failure: broken }
}

test "an endless input doesn't keep the others from starting, or from being heard" {
  stream = from_source(Flood {}, 1).merge(scripted([:send(-1)], 0))
  with Hub = stream.hub(thread_count) {
    run(stream, (edit subscription) => {
      _ = subscription.try_next()
      _ = tasks.sleep(1s)
      subscription.request(3)
      expect List.filled_by(3, _ => subscription.next()) == [:item(0), :item(-1), :item(1)]
    })
  }
}
