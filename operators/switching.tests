import tasks
import ../demand { Crossed, Fetched, OneOf, Range, from_list, range, unlimited }
import ../helpers { Received, Script, Step, broken, collect, numbers, run, scripted, thread_count }
import ../hub { Hub }

// The results for query 1 are 100, 101 and so on.
fn instant_search(query: Int) -> Crossed<Range> {
  range(query * 100, query * 100 + 5).on_thread(2, 4)
}

fn long_search(query: Int) -> Crossed<Range> { range(query * 100, query * 100 + 99).on_thread(2) }

// Finds a result every 10 seconds, and fails after the second if the query is negative.
fn slow_search(query: Int) -> Fetched<Script> {
  var steps: List<Step> = [:pause(10s), :send(query * 100), :pause(10s), :send(query * 100 + 1)]
  if query < 0 { steps.push(:break_down) }
  scripted(steps, 2)
}

test "a newer query cancels the search before it, and the last one is read to its end" {
  queries = scripted([:send(1), :pause(15s), :send(2), :pause(5s), :send(3)])
  expect collect(queries.switch_map(slow_search), each(1, unlimited))
    == Received { items: [100, 300, 301] }
}

test "results that were ready for a slow screen are dropped by a newer query" {
  stream = scripted([:send(1), :pause(10s), :send(2), :pause(1h)]).switch_map(instant_search)
  with Hub = stream.hub(thread_count) {
    run(stream, (edit screen) => {
      screen.request(3)
      expect screen.next() == :item(100)
      _ = tasks.sleep(1m)
      expect screen.next() == :item(200) and screen.next() == :item(201)
      expect stream.stats().open_lanes == 2
    })
  }
}

test "nothing from an old source follows a newer one's items, in any order of tasks" {
  queries = range(1, 4).on_thread(1, 1)
  items = simulate(only: [], () => collect(queries.switch_map(instant_search), 2)).items
  expect items.is_sorted() and items.last_items(5) == numbers(300, 305)
}

test "of the queries that are ready together, only the last is searched" {
  expect collect(range(0, 1000).switch_map(instant_search)).items == numbers(99_900, 99_905)
}

test "the latest search's failure is passed on, and a replaced one's isn't" {
  latest = scripted([:send(-1), :pause(1h)]).switch_map(slow_search)
  expect collect(latest) == Received { items: [-100, -99], failure: broken }

  replaced = scripted([:send(-1), :pause(15s), :send(2)]).switch_map(slow_search)
  expect collect(replaced) == Received { items: [-100, 200, 201] }
}

test "the outer stream's failure cancels the search" {
  stream = scripted([:send(1), :pause(15s), :break_down]).switch_map(slow_search)
  expect collect(stream) == Received { items: [100], failure: broken }
}

test "with no queries, it completes" {
  expect collect(from_list<Int>([]).switch_map(slow_search)) == Received { items: [] }
}

test "a flood of queries is worked through, even while the search is silent" {
  start = Clock.monotonic()
  expect collect(range(0, 5000).switch_map(slow_search)).items == [499_900, 499_901]

  // Only the last search is waited for, and then `collect` sleeps for a second.
  expect (Clock.monotonic() - start).seconds() == 20 + 1
}

type Few = Int where 0 <= it <= 3

// In each minute the user types some queries, and then the screen requests some results and reads.
data Minute { queries: Few, requests: Few, reads: Few }
type Minutes = List<Minute> where it.size <= 10

const result_count = 5

// An even query's results are at hand, and an odd one's take 10 seconds.
fn mixed_search(query: Int) -> OneOf<Range, Fetched<Script>> {
  first = query * 100
  if query % 2 == 0 { return :left(range(first, first + result_count)) }
  results = numbers(first, first + result_count).map(number => Step.send(number))
  :right(scripted([Step.pause(10s)] + results, 2))
}

// Types queries 1, 2 and so on, and then falls silent.
fn typing(minutes: [Minute]) -> Fetched<Script> {
  var steps = List<Step>(), query = 0
  for minute in minutes {
    steps.extend(List.filled_by(minute.queries, i => Step.send(query + 1 + i)))
    steps.push(:pause(1m))
    query += minute.queries
  }

  scripted(steps + [Step.pause(1h)])
}

test "each read takes up the latest query at once, and gives only its results" (minutes: Minutes) {
  stream = typing(minutes).switch_map(mixed_search)
  with Hub = stream.hub(thread_count) {
    simulate(only: [], () => run(stream, (edit screen) => {
      var typed = 0, accepted = 0, shown = 0, outstanding = 0
      expect screen.try_next() is none
      _ = tasks.sleep(30s)
      for minute in minutes {
        typed += minute.queries
        screen.request(minute.requests)
        outstanding += minute.requests
        has_results = typed > 0 and (typed % 2 == 0 or typed == accepted)
        for _ in 0..minute.reads {
          if accepted < typed { (accepted, shown) = (typed, 0) }
          if has_results and outstanding > 0 and shown < result_count {
            expect screen.try_next() == :item(typed * 100 + shown)
            shown += 1
            outstanding -= 1
          } else {
            expect screen.try_next() is none
          }
        }

        _ = tasks.sleep(1m)
      }
    }))
  }
}

test "next drops an old source's items, even those that it could take without a pull" {
  stream = scripted([:send(1), :pause(10s), :send(2), :pause(1h)]).switch_map(long_search)
  with Hub = stream.hub(thread_count) {
    run(stream, (edit screen) => {
      screen.request(unlimited)
      expect screen.next() == :item(100)
      _ = tasks.sleep(1m)
      expect screen.next() == :item(200)
    })
  }
}

fn one_result(query: Int) -> Range { range(query, query + 1) }

test "an endless flood of queries doesn't keep a read from returning" {
  stream = range(0, Int.max_value()).switch_map(one_result)
  with Hub = stream.hub(threads: 1) {
    stream.subscribe((edit screen) => {
      screen.request(1)
      expect screen.try_next() == :item(max_steps - 1)
    })
  }
}
