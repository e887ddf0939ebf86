// Times each operator on real threads, and checks every total. Build it with optimization.
import cores
import demand { Crossed, Range, Stream, merge_all, range, unlimited }
import demand/hub { Hub }

const count = 20_000_000
const thread_count = 3

type Reading = one_by_one | in_batches

fn sum_below(end: Int) -> Int { end * (end - 1) / 2 }

fn time<S: Copy + Stream of Copy>(
  name: Str,
  stream: S,
  reading: Reading,
  value: concurrent fn(S.Item) -> Int,
  expected: Int,
) {
  with Hub = stream.hub(thread_count) {
    cores.each(thread_count, thread => stream.run(thread, (edit subscription) => {
      start = Clock.monotonic()
      var items = 0, total = 0
      subscription.request(unlimited)
      match reading {
        :one_by_one => while subscription.next() is some(:item(item)) {
          items += 1
          total += value(item)
        }
        :in_batches => while subscription.next_batch() is some(:item(batch)) {
          items += batch.size
          for item in batch { total += value(item) }
        }
      }

      if total != expected { panic("a stream lost or repeated an item") }
      report(name, items, Clock.monotonic() - start, stream.stats().wakeups)
    }))
  }
}

fn report(name: Str, items: Int, elapsed: Duration, wakeups: Int) {
  time_each = (F64(elapsed.micros()) * 1000.0 / F64(items)).to_fixed(1)
  wakeup_rate = (F64(wakeups) * 1000.0 / F64(items)).to_fixed(2)
  Console.print("{name.pad_end(34)}{time_each.pad_start(9)}{wakeup_rate.pad_start(20)}")
}

fn doubled(number: Int) -> Int { number * 2 }

fn is_even(number: Int) -> Bool { number % 2 == 0 }

fn page(number: Int, size: Int) -> Range { range(number * size, (number + 1) * size) }

fn remote_page(number: Int, size: Int) -> Crossed<Range> { page(number, size).on_thread(1) }

fn main() {
  Console.print("{"".pad_end(34)}  ns/item  wakeups/1000 items")
  numbers = range(0, count)
  all = sum_below(count)
  time("no crossing, next", numbers, :one_by_one, n => n, all)
  time("no crossing", numbers, :in_batches, n => n, all)
  time("one crossing, next", numbers.on_thread(1), :one_by_one, n => n, all)
  time("one crossing", numbers.on_thread(1), :in_batches, n => n, all)
  time("one crossing, buffer of 4096", numbers.on_thread(1, 4096), :in_batches, n => n, all)

  evens = numbers.filter(is_even).map(doubled).on_thread(1)
  time("filter, map, crossing", evens, :in_batches, n => n, 4 * sum_below(count / 2))

  one = numbers.on_thread(1)
  other = numbers.on_thread(2)
  time("merge of two threads", one.merge(other), :in_batches, n => n, 2 * all)
  time("zip of two threads", one.zip(other), :in_batches, pair => pair.0 + pair.1, 2 * all)

  pages = range(0, count / 10).concat_map(page(_, 10))
  time("concat_map, 10 each", pages, :in_batches, n => n, all)
  remote_pages = range(0, count / 1000).concat_map(remote_page(_, 1000), ahead: 2)
  time("concat_map, 1000 each on a thread", remote_pages, :in_batches, n => n, all)
  latest = range(0, 1).on_thread(2).switch_map(remote_page(_, count))
  time("switch_map", latest, :in_batches, n => n, all)

  feeds = merge_all(List.filled_by(10_000, number => remote_page(number, count / 10_000)))
  time("merge of 10,000 crossings", feeds, :in_batches, n => n, all)
}
