import tasks
import ../demand { Stream, from_list, from_source, range, unlimited }
import ../helpers {
  Flood, Received, RequestLog, Requests, broken, collect, is_multiple, is_negative, run,
  thread_count,
}
import ../hub { Hub }

with Requests = RequestLog {}

fn label(number: Int, prefix: Str) -> Text { "{prefix}{number}" }

test "items can change their type between two crossings" {
  stream = from_list([1, 2, 3], broken).on_thread(1, 2).map(label(_, "#")).on_thread(2, 2)
  expect collect(stream, each(1, unlimited))
    == Received { items: ["#1", "#2", "#3"], failure: broken }
}

test "a filter requests more to make up for what it drops" {
  stream = range(1, 6001).on_thread(1).filter(is_multiple(_, 2000))
  expect collect(stream, each(1, 2, unlimited)) == Received { items: [2000, 4000, 6000] }
}

test "a filter that drops everything still returns" {
  stream = range(0, Int.max_value()).filter(is_negative)
  with Hub = stream.hub(threads: 1) {
    stream.subscribe((edit subscription) => {
      subscription.request(1)
      expect subscription.try_next() is none
    })
  }
}

test "a filter that drops everything notices a cancel, however large a batch is asked for" {
  stream = range(0, 10_000_000).filter(is_negative)
  with Hub = stream.hub(threads: 1) {
    stream.subscribe((edit subscription) => {
      subscription.request(unlimited)
      expect tasks.cancel_when(
        () => subscription.next_batch(unlimited),
        () => { _ = tasks.sleep(1ms) },
      ) fails tasks.CancelReason.by_sibling
    })
  }
}

type Buffer = Int where 1 <= it <= 40

// A size of 1 is read by `next`.
type ReadSize = Int where 1 <= it <= 12
type ReadSizes = List<ReadSize> where it.size <= 30

fn unchanged(number: Int) -> Int { number }

// Reads a stream of a Flood's numbers, and lets the Flood get as far ahead as it can each time.
fn expect_to_keep_pace<S: Copy + Stream of Copy>(
  stream: S,
  buffer: Buffer,
  sizes: [ReadSize],
  number_of: concurrent fn(S.Item) -> Int,
) {
  with Hub = stream.hub(thread_count) {
    run(stream, (edit screen) => {
      for size in sizes {
        screen.request(size)
        var last = 0
        while screen.outstanding > 0 {
          if size == 1 and screen.next() is some(:item(item)) { last = number_of(item) }
          if size > 1 and screen.next_batch() is some(:item(batch)) {
            last = number_of(batch[batch.size - 1])
          }
        }

        _ = tasks.sleep(1s)
        ahead = Requests.all().sum() - (last + 1)
        expect buffer < 2 * ahead and ahead <= buffer
      }
    })
  }
}

type Reader = direct | map | filter | filter_and_map

test "a fast source stays between half a buffer and a whole one ahead, whatever reads it" (
  buffer: Buffer,
  sizes: ReadSizes,
) {
  flood = from_source(Flood {}, 1, buffer)
  match each(Reader.all) {
    :direct => expect_to_keep_pace(flood, buffer, sizes, unchanged)
    :map => expect_to_keep_pace(flood.map(unchanged), buffer, sizes, unchanged)
    :filter => expect_to_keep_pace(flood.filter(is_multiple(_, 3)), buffer, sizes, unchanged)
    :filter_and_map =>
      expect_to_keep_pace(flood.filter(is_multiple(_, 3)).map(unchanged), buffer, sizes, unchanged)
  }
}
