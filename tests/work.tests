// Counts the work that operators do, which has to stay in proportion to what they pass on.
import ../cargo { Link, NoCargo }
import ../demand { Emit, Items, Range, Status, Stream, merge_all, range, unlimited }
import ../helpers { RequestLog, Requests }
import ../hub { Address, Hub }

with Requests = RequestLog {}

// Has `ready` items at each pull, and logs how many it passed on. With none, it's waiting.
data Tap { ready: Size }

Tap is Items, Stream {
  Item = Int
  Cargo = NoCargo

  fn pull(edit self, wanted: Size, emit: Emit<Int>, _link: Link<NoCargo>) -> Status {
    count = min(wanted, @ready)
    Requests.add(count)
    for number in 0..count { emit(number) }
    if count > 0 { :ready } else { :waiting }
  }
}

// Returns how many items the stream passed on. None of its inputs ever has news.
fn pull_once<S: Stream>(edit stream: S, wanted: Size) -> Int {
  var count = 0
  _ = stream.pull(
    wanted,
    _ => count += 1,
    (call, edit _cargo) => {
      if call is :open_board(_) { :board(Address { stripe: 0, at: 0 }) } else { :posted([]) }
    },
  )

  count
}

// What an operator takes and doesn't pass on is either held in a buffer, or dropped with no look
// for a cancel.
fn expect_small_surplus<S: Stream>(take stream: S, wanted: Size) {
  passed_on = pull_once(edit stream, wanted)
  expect Requests.all().sum() - passed_on <= 2048
}

fn doubled(number: Int) -> Int { number * 2 }

fn is_negative(number: Int) -> Bool { number < 0 }

fn empty(_number: Int) -> Range { range(0, 0) }

fn silent(_number: Int) -> Tap { Tap { ready: 0 } }

type Amount = Int where 1 <= it <= 20_000

type Operator = map | filter | merge | zip_left | zip_right | concat_empty | concat_silent | switch

test "however much is wanted, no operator takes many more items than it passes on" (
  ready: Amount,
  amount: Amount,
) {
  fast = Tap { ready }
  wanted = each(amount, unlimited)
  match each(Operator.all) {
    :map => expect_small_surplus(fast.map(doubled), wanted)
    :filter => expect_small_surplus(fast.filter(is_negative), wanted)
    :merge => expect_small_surplus(merge_all([fast, fast]), wanted)
    :zip_left => expect_small_surplus(fast.zip(silent(0)), wanted)
    :zip_right => expect_small_surplus(silent(0).zip(fast), wanted)
    :concat_empty => expect_small_surplus(fast.concat_map(empty), wanted)
    :concat_silent => expect_small_surplus(fast.concat_map(silent, ahead: 3), wanted)
    :switch => expect_small_surplus(fast.switch_map(silent), wanted)
  }
}

test "a wide merge doesn't look at all of its inputs after each page" {
  stream = merge_all(List.filled(200, Tap { ready: 1 }))
  with Hub = stream.hub(threads: 1) {
    stream.subscribe((edit screen) => {
      for _ in 0..200 {
        screen.request(1)
        expect screen.next() == :item(0) and screen.next() is none
      }
    })
  }

  // Each input is started, gives its item, and is asked whether that was its last.
  expect Requests.all().size <= 3 * 200
}
