import ../demand { from_list, range, unlimited }
import ../helpers { Received, broken, collect }
import ../hub { Hub }

fn label(number: Int, prefix: Str) -> Text { "{prefix}{number}" }

fn is_multiple(number: Int, of: Int) -> Bool { number % of == 0 }

fn is_negative(number: Int) -> Bool { number < 0 }

test "items can change their type between two crossings" {
  stream = from_list([1, 2, 3], broken).on_thread(1, 2).map(label(_, "#")).on_thread(2, 2)
  expect collect(stream, each(1, unlimited))
    == Received { items: ["#1", "#2", "#3"], failure: broken }
}

test "a filter requests more to make up for what it drops" {
  stream = range(1, 6001).on_thread(1).filter(is_multiple(_, 2000))
  expect collect(stream, each(1, 2, unlimited)) == Received { items: [2000, 4000, 6000] }
}

test "a filter that drops everything still returns" {
  stream = range(0, Int.max_value()).filter(is_negative)
  with Hub = stream.hub(threads: 1) {
    stream.subscribe((edit subscription) => {
      subscription.request(1)
      expect subscription.try_next() is none
    })
  }
}
