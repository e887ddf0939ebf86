// Counts the work that operators do, which has to stay in proportion to what they pass on.
import tasks
import ../budget { Budget }
import ../cargo { Link, NoCargo }
import ../demand {
  Emit, Failure, Filtered, Items, Status, Stream, from_list, merge_all, range, retry, unlimited,
}
import ../helpers {
  RequestLog, Requests, answer_quietly, broken, doubled, empty, is_negative, run, thread_count,
}
import ../hub { Hub }

with Requests = RequestLog {}

// Has `ready` items at each pull, and logs how many it passed on. With none, it's waiting.
data Tap { ready: Size }

Tap is Items, Stream {
  Item = Int
  Cargo = NoCargo

  fn pull(
    edit self,
    wanted: Size,
    edit budget: Budget,
    emit: Emit<Int>,
    _link: Link<NoCargo>,
  ) -> Status {
    count = min(wanted, @ready)
    Requests.add(count)
    for number in 0..count { emit(number) }
    if count > 0 { :ready } else { :waiting }
  }
}

// Returns how many items the stream passed on. None of its inputs ever has news.
fn pull_once<S: Stream>(edit stream: S, wanted: Size) -> Int {
  var count = 0, budget = Budget.new()
  _ = stream.pull(wanted, edit budget, _ => count += 1, answer_quietly)

  count
}

// What an operator takes and doesn't pass on is either held in a buffer, or dropped with no look
// for a cancel.
fn expect_small_surplus<S: Stream>(take stream: S, wanted: Size) {
  passed_on = pull_once(edit stream, wanted)
  expect Requests.all().sum() - passed_on <= 2048
}

fn silent(_number: Int) -> Tap { Tap { ready: 0 } }

fn dropped_after(_failure: Failure, ready: Size) -> Filtered<Tap> {
  Tap { ready }.filter(is_negative)
}

fn tap_for(_attempt: Int, _passed_on: Int, ready: Size) -> Tap { Tap { ready } }

type Amount = Int where 1 <= it <= 20_000

type Operator =
  | map
  | filter
  | merge
  | zip_left
  | zip_right
  | concat_empty
  | concat_silent
  | switch
  | fallback
  | retry
  | short_retry
  | timeout

test "however much is wanted, no operator takes many more items than it passes on" (
  ready: Amount,
  amount: Amount,
) {
  fast = Tap { ready }
  wanted = each(amount, unlimited)
  match each(Operator.all) {
    :map => expect_small_surplus(fast.map(doubled), wanted)
    :filter => expect_small_surplus(fast.filter(is_negative), wanted)
    :merge => expect_small_surplus(merge_all([fast, fast]), wanted)
    :zip_left => expect_small_surplus(fast.zip(silent(0)), wanted)
    :zip_right => expect_small_surplus(silent(0).zip(fast), wanted)
    :concat_empty => expect_small_surplus(fast.concat_map(empty), wanted)
    :concat_silent => expect_small_surplus(fast.concat_map(silent, ahead: 3), wanted)
    :switch => expect_small_surplus(fast.switch_map(silent), wanted)
    :fallback =>
      expect_small_surplus(from_list<Int>([], broken).fallback(dropped_after(_, ready)), wanted)
    :retry => expect_small_surplus(retry(tap_for(_, _, ready), unlimited, 0s, 0s), wanted)
    :short_retry => expect_small_surplus(fast.retry(unlimited, 0s, 0s), wanted)
    :timeout => expect_small_surplus(fast.timeout(1s), wanted)
  }
}

test "a wide merge doesn't look at all of its inputs after each page" {
  stream = merge_all(List.filled(200, Tap { ready: 1 }))
  with Hub = stream.hub(threads: 1) {
    stream.subscribe((edit screen) => {
      for _ in 0..200 {
        screen.request(1)
        expect screen.next() == :item(0) and screen.next() is none
      }
    })
  }

  // Each input is started, gives its item, and is asked whether that was its last.
  expect Requests.all().size <= 3 * 200
}

type Width = Int where 1 <= it <= 200
type Few = Int where 1 <= it <= 8

// Each page ends with a read that has no request left.
fn read_pages<S: Copy + Stream of Copy>(stream: S, pages: Size, page: Size) {
  with Hub = stream.hub(thread_count) {
    run(stream, (edit screen) => {
      for _ in 0..pages {
        screen.request(page)
        while screen.next() is not none {}
        expect screen.outstanding == 0
        _ = tasks.sleep(1s)
      }
    })
  }
}

fn tap_of(_number: Int) -> Tap { Tap { ready: 1 } }

type Shape = merged | nested | crossed | zipped | half_quiet | started_ahead | half_timing

test "however wide a graph is, it pulls its inputs only a few times for each input and item" (
  width: Width,
  page: Few,
  buffer: Few,
) {
  pages = 20
  fast = Tap { ready: 1 }
  wide = merge_all(List.filled(width, fast))
  match each(Shape.all) {
    :merged => read_pages(wide, pages, page)
    :nested => read_pages(merge_all(List.filled(width, merge_all([fast]))), pages, page)
    :crossed => read_pages(wide.on_thread(1, buffer), pages, page)
    :zipped => read_pages(wide.zip(range(0, 1000).on_thread(1, buffer)), pages, page)
    :half_quiet =>
      read_pages(merge_all(List.filled_by(width, i => Tap { ready: (i + 1) % 2 })), pages, page)
    :half_timing => read_pages(
      merge_all(List.filled_by(width, i => Tap { ready: (i + 1) % 2 }.timeout(1h))),
      pages,
      page,
    )
    :started_ahead => read_pages(range(0, 1000).concat_map(tap_of, ahead: width), pages, page)
  }

  expect Requests.all().size <= 4 * (width + pages * page + buffer)
}
