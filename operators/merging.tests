import tasks
import ../demand { Failure, Fetched, Range, from_list, from_source, merge_all, range, unlimited }
import ../faults { interrupted }
import ../helpers {
  Flood, Received, RequestLog, Requests, Script, Step, broken, collect, empty, numbers, open_boards,
  read_all, run, scripted, thread_count,
}
import ../hub { Hub }
import ../layout { Address }

with Requests = RequestLog {}

test "inputs take turns, an item or a batch at a time" {
  stream = merge_all([range(0, 4), range(10, 11), range(20, 23)])
  expect collect(stream, 1).items == [0, 10, 20, 1, 21, 2, 22, 3]
  with Hub = stream.hub(threads: 1) {
    stream.subscribe((edit subscription) => {
      subscription.request(unlimited)
      batches = List.filled_by(4, _ => subscription.next_batch(2))
      expect batches == [:item([0, 1]), :item([10, 20]), :item([2, 3]), :item([21, 22])]
    })
  }
}

test "inputs take turns when next finds their items at hand" {
  stream = merge_all(List.filled_by(3, i => range(i * 100, i * 100 + 40).on_thread(1)))
  with Hub = stream.hub(thread_count) {
    run(stream, (edit screen) => {
      _ = screen.try_next()
      _ = tasks.sleep(1s)
      expect read_all(edit screen).items == numbers(0, 40).flat_map(n => [n, 100 + n, 200 + n])
    })
  }
}

test "a merge of nothing completes" {
  expect collect(merge_all<Range>([])) == Received { items: [] }
}

test "items come in the order of their arrival" {
  slow = scripted([:pause(10s), :send(1), :pause(20s), :send(3)])
  slower = scripted([:pause(20s), :send(2), :pause(20s), :send(4)])
  expect collect(slow.merge(slower)) == Received { items: [1, 2, 3, 4] }
}

test "each input's items stay in order, in any order of tasks" {
  stream =
    range(0, 5).on_thread(1, 2).merge(from_list([10, 11, 12]).on_thread(2, 1)).on_thread(1, 3)
  received = simulate(only: [], () => collect(stream, 2))
  expect received.items.filter(n => n < 10) == numbers(0, 5)
  expect received.items.filter(n => n >= 10) == [10, 11, 12] and received.failure is none
}

test "a failure ends the merge, and cancels the other inputs" {
  stream = scripted([:send(1), :pause(1h), :send(2)]).merge(scripted([:pause(1s), :break_down]))
  expect collect(stream, each(1, unlimited)) == Received { items: [1], failure: broken }
}

test "a late failure needs no request, whether its input was asked for items or not" {
  failing = merge_all([scripted([:pause(1m), :break_down])])
  stream = merge_all([merge_all([scripted([:send(1), :send(2), :pause(1h)])]), failing])
  count = each(0, 1, 2)
  with Hub = stream.hub(thread_count) {
    run(stream, (edit screen) => {
      screen.request(count)
      for number in 1..=count { expect screen.next() == :item(number) }
      expect screen.try_next() is none
      _ = tasks.sleep(2m)
      expect screen.try_next() == :failed(broken)
    })
  }
}

test "with no request, a merge keeps looking at an input that needs many pulls to find its end" {
  stream = merge_all([merge_all([range(0, 5000).concat_map(empty)])])
  with Hub = stream.hub(threads: 1) {
    stream.subscribe((edit screen) => {
      expect List.filled_by(9, _ => screen.try_next()).has(:complete)
    })
  }
}

test "an endless input doesn't keep the others from starting, or from being heard" {
  stream = from_source(Flood {}, 1).merge(scripted([:send(-1)], 0))
  with Hub = stream.hub(thread_count) {
    run(stream, (edit subscription) => {
      _ = subscription.try_next()
      _ = tasks.sleep(1s)
      subscription.request(3)
      expect List.filled_by(3, _ => subscription.next()) == [:item(0), :item(-1), :item(1)]
    })
  }
}

// The plain merge, which looks at every input in turn. `ready` counts the items that each crossing
// has collected, and `sent` those in its lane, which it collects when it has run out.
fn plain_turns(edit sent: [Int], edit ready: [Int], edit cursor: Int, wanted: Int) -> List<Int> {
  var items = List<Int>()
  for _ in 0..ready.size {
    if ready[cursor] == 0 { ready[cursor] = replace(edit sent[cursor], 0) }
    count = min(ready[cursor], wanted - items.size)
    items.grow_by(count, cursor)
    ready[cursor] -= count
    cursor = (cursor + 1) % ready.size
    if items.size == wanted { break }
  }

  items
}

type Minute = Int where 0 <= it <= 5
type Minutes = List<Minute> where it.size <= 4
type Schedules = List<Minutes> where 1 <= it.size <= 6

// Sends its own number at each of those minutes, and stays open.
fn on_schedule(number: Int, minutes: [Minute]) -> Fetched<Script> {
  var steps = List<Step>(), now = 0
  for minute in minutes.sorted() {
    steps.push(:pause(1m * (minute - now)))
    steps.push(:send(number))
    now = minute
  }

  steps.push(:pause(1h))
  scripted(steps, number % thread_count)
}

test "inputs that fall quiet keep the turns of a plain merge" (
  schedules: Schedules,
  sizes: [u8; 12],
) {
  stream = merge_all(List.filled_by(schedules.size, i => on_schedule(i, schedules[i])))
  with Hub = stream.hub(thread_count) {
    run(stream, (edit screen) => {
      var sent = List.filled(schedules.size, 0)
      var ready = List.filled(schedules.size, 0), cursor = 0
      screen.request(unlimited)
      expect screen.try_next() is none
      _ = tasks.sleep(30s)
      for minute, size in sizes {
        for i, minutes in schedules { sent[i] += minutes.count(at => at == minute) }
        wanted = 1 + Int(size) % 4
        expected = plain_turns(edit sent, edit ready, edit cursor, wanted)
        if expected.is_empty() {
          expect screen.try_next() is none
        } else {
          expect screen.next_batch(wanted) == :item(expected)
        }

        _ = tasks.sleep(1m)
      }
    })
  }
}

test "news passes through merges inside merges, in any order of tasks" {
  inner = List.filled_by(2, i => merge_all([
    scripted([:pause(1s), :send(i), :pause(1s), :send(i + 2)], 1),
    scripted([:send(i + 4), :pause(1s)], 2),
  ]))

  received = simulate(only: [], () => collect(merge_all(inner).on_thread(1, 1), 1))
  expect received.items.sorted() == numbers(0, 6) and received.failure is none
}

test "stopping the hub fails a merge whose inputs are all quiet" {
  stream = merge_all([merge_all([range(0, 1).on_thread(0)])])
  with Hub = stream.hub(threads: 1) {
    (received, _) = tasks.all(
      () => stream.subscribe((edit subscription) => read_all(edit subscription)),
      () => {
        _ = tasks.sleep(1s)
        stream.stop()
      },
    )

    expect received == Received { items: [], failure: interrupted }
  }
}

// Pulls one item, and returns the calls that the merge made for it.
fn calls_of_pull(edit merge: Merged<Range>) -> List<Call> {
  var calls = List<Call>(), budget = Budget.new()
  _ = merge.pull(
    1,
    edit budget,
    _ => {},
    (call, edit _cargo) => {
      calls.push(call)
      if call is :hub(:open_board(_)) { :board(Address { stripe: 0, at: 0 }) } else { :posted([]) }
    },
  )

  calls
}

test "a merge that's never idle reads its board, but only now and then" {
  var merge = merge_all([range(0, 10_000), range(0, 10_000)])
  _ = calls_of_pull(edit merge)
  for _ in 0..3 {
    var calls = List<Call>()
    for _ in 0..=max_rounds_unread { calls.append(calls_of_pull(edit merge)) }
    expect calls == [:hub(:read_board(Address { stripe: 0, at: 0 }))]
  }
}

test "a merge closes its board, whether it completes, fails or is canceled" {
  (failure, wanted) = each<(Failure?, Size)>((none, 9), (broken, 9), (none, 1))
  stream = merge_all([merge_all([from_list([1, 2], failure)])])
  with Hub = stream.hub(threads: 1) {
    stream.subscribe((edit screen) => {
      screen.request(wanted)
      while screen.next() is not none {}
      expect open_boards(stream) == if wanted == 9 { 0 } else { 2 }
    })

    expect open_boards(stream) == 0
  }
}

test "a merge ignores late posts for inputs that have ended, or that it never had" {
  var merge = merge_all([range(0, 0), range(0, 3)]), items = List<Int>(), budget = Budget.new()
  for _ in 0..3 {
    _ = merge.pull(
      1,
      edit budget,
      item => items.push(item),
      (call, edit _cargo) => {
        if call is :hub(:open_board(_)) {
          :board(Address { stripe: 0, at: 0 })
        } else {
          :posted([0, 2, 999])
        }
      },
    )
  }

  expect items == [0, 1, 2]
}
