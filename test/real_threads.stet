// Runs long streams on real threads, where the tests have only simulated ones. The buffers are
// small, so that the threads put each other to sleep often, and a lost wakeup shows as a timeout.
import demand { Crossed, Range, Stream, merge_all, range, unlimited }
import tasks
import demand/hub { Hub }
import ./support/checks { check, run, thread_count }

fn as_text(number: Int) -> Text { "item {number}" }

fn page(number: Int, size: Int) -> Crossed<Range> {
  range(number * size, (number + 1) * size).on_thread(number % thread_count, buffer: 3)
}

fn check_chain() {
  count = 50_000
  texts = range(0, count).on_thread(1, 1).map(as_text).on_thread(2, 2).on_thread(3, 5)
  stream = range(0, count).on_thread(3, 2).zip(texts)
  with Hub = stream.hub(thread_count) {
    run(stream, (edit pairs) => {
      var seen = 0
      while not pairs.is_over {
        requested = 1 + seen % 7
        limit = seen + requested
        pairs.request(requested)
        while pairs.next() is some(:item((number, text))) {
          check(number == seen and text == as_text(seen), "pairs come in order")
          seen += 1
        }

        check(seen == min(limit, count), "exactly the requested items come")
      }
    })
  }
}

fn check_expansion() {
  stream = range(0, 10_000).on_thread(1, 4).concat_map(page(_, 5), ahead: 6)
  with Hub = stream.hub(thread_count) {
    run(stream, (edit numbers) => {
      var seen = 0
      numbers.request(unlimited)
      while numbers.next() is some(:item(number)) {
        check(number == seen, "expansions come in order")
        seen += 1
      }

      check(seen == 50_000, "no expansion is lost")
    })
  }
}

fn check_switch() {
  stream = range(0, 50_000).on_thread(1, 1).switch_map(page(_, 100))
  with Hub = stream.hub(thread_count) {
    run(stream, (edit numbers) => {
      var last = -1
      numbers.request(unlimited)
      while numbers.next() is some(:item(number)) {
        check(number == last + 1 or (number > last and number % 100 == 0), "a switch only goes on")
        last = number
      }

      check(last == 50_000 * 100 - 1, "the last source is read to its end")
    })
  }
}

fn check_wide_merge(width: Int) {
  stream = merge_all(List.filled_by(width, number => page(number, 10)))
  with Hub = stream.hub(thread_count) {
    run(stream, (edit numbers) => {
      var seen = List.filled(width, 0)
      numbers.request(unlimited)
      while numbers.next() is some(:item(number)) {
        check(number % 10 == seen[number / 10], "each input's items come in order")
        seen[number / 10] += 1
      }

      check(seen.all(count => count == 10), "no input is lost")
    })
  }
}

// With small buffers and pages, both merges are often asked for nothing but their end.
fn check_paged_merges() {
  width = 300
  groups = List.filled_by(width, number => merge_all([page(number, 100)]))
  stream = merge_all([merge_all(groups).on_thread(1, 2)])
  with Hub = stream.hub(thread_count) {
    run(stream, (edit numbers) => {
      var seen = List.filled(width, 0)
      while not numbers.is_over {
        numbers.request(3)
        while numbers.next() is some(:item(number)) {
          check(number % 100 == seen[number / 100], "each input's items come in order")
          seen[number / 100] += 1
        }
      }

      check(seen.all(count => count == 100), "no input is lost")
    })
  }
}

// The compiler can see that this subscriber has no requests, and once refused to build it.
fn check_no_requests() {
  with Hub = range(0, 3).hub(1) {
    range(0, 3).subscribe((edit numbers) => check(numbers.next() is none, "next needs a request"))
    range(0, 3).subscribe((edit numbers) => check(numbers.try_next() is none, "so does try_next"))
    range(0, 3).subscribe((edit numbers) => check(numbers.next_batch() is none, "so does a batch"))
  }
}

fn is_multiple(number: Int, of: Int) -> Bool { number % of == 0 }

fn is_negative(number: Int) -> Bool { number < 0 }

fn empty(_number: Int) -> Range { range(0, 0) }

// The fastest of three tries is checked, since a busy machine may hold up any one of them.
fn check_deadline<S: Copy + Stream of Copy>(stream: S) {
  with Hub = stream.hub(1) {
    times = List.filled_by(3, _ => (copy stream).subscribe((edit screen) => {
      screen.request(1)
      start = Clock.monotonic()
      _ = tasks.limit_waits(50ms, () => screen.next()) catch :timed_out {
        return Clock.monotonic() - start
      }

      forever
    }))

    check(times.any(time => time < 100ms), "selective operators in a row notice a deadline")
  }
}

fn check_deadlines() {
  millions =
    range(1, 1_000_000_000_000_000).filter(is_multiple(_, 1000)).filter(is_multiple(_, 1_000_000))
  check_deadline(millions.filter(is_negative))
  check_deadline(millions.concat_map(empty))
}

fn main() {
  check_deadlines()
  check_no_requests()
  check_chain()
  check_expansion()
  check_switch()
  check_wide_merge(10_000)
  check_paged_merges()
}
