// Runs timeouts, retries and fallbacks on real threads and a real clock. A busy machine can make
// anything late, so this checks only that nothing is early, lost or left waiting.
import cores
import demand {
  Failure, Fetched, Listed, Rerun, Retried, Stream, Timed, WithFallback, from_list, merge_all,
  range, retry, unlimited,
}
import tasks
import demand/hub { Hub }
import ./support/checks { check, run, thread_count }
import ./support/downloads { Download, Fate, download, offline }

const placeholder = -1

fn start(number: Int, fate: Fate, limit: Duration) -> Timed<Fetched<Download>> {
  download(number, fate, 1 + number % 3).timeout(limit)
}

fn show_placeholder(_failure: Failure) -> Listed<Int> { from_list([placeholder]) }

type Picture = WithFallback<Retried<Timed<Fetched<Download>>>, Listed<Int>>

// One picture in 100 fails at first, and one in 1,000 always does.
fn flaky(attempt: Int, _passed_on: Int, number: Int) -> Timed<Fetched<Download>> {
  is_broken = number % 1000 == 0 or (number % 100 == 0 and attempt == 1)
  start(number, if is_broken { :breaks_down } else { :arrives }, 1m)
}

fn picture(number: Int) -> Picture {
  retry(flaky(_, _, number), 2, 100us, 1ms).fallback(show_placeholder)
}

fn check_gallery(count: Int) {
  stream = range(0, count).concat_map(picture, ahead: 8)
  with Hub = stream.hub(thread_count) {
    run(stream, (edit screen) => {
      screen.request(unlimited)
      var seen = 0
      while screen.next() is some(:item(number)) {
        check(number == if seen % 1000 == 0 { placeholder } else { seen }, "pictures come in order")
        seen += 1
      }

      check(seen == count, "no picture is lost")
    })
  }
}

fn stalled(_attempt: Int, _passed_on: Int, number: Int) -> Timed<Fetched<Download>> {
  start(number, :stalls, 100ms)
}

fn hopeless(number: Int) -> Picture {
  retry(stalled(_, _, number), 2, 50ms, 1s).fallback(show_placeholder)
}

fn hopeless_by_copies(number: Int) -> WithFallback<Rerun<Timed<Fetched<Download>>>, Listed<Int>> {
  start(number, :stalls, 100ms).retry(2, 50ms, 1s).fallback(show_placeholder)
}

// A second attempt would give the whole list again.
fn check_one_run(count: Int) {
  feed = from_list(List.filled_by(count, number => number), offline).on_thread(1)
  stream = feed.retry(1, 1ms, 1ms).on_thread(2)
  with Hub = stream.hub(thread_count) {
    run(stream, (edit screen) => {
      screen.request(unlimited)
      for number in 0..count {
        check(screen.next() == :item(number), "each item comes once")
      }

      check(screen.next() == :failed(offline), "a failure after an item is passed on")
    })
  }
}

fn check_stalls<S: Copy + Stream of Copy>(stream: S, count: Int) {
  with Hub = stream.hub(thread_count) {
    run(stream, (edit screen) => {
      screen.request(unlimited)
      began = Clock.monotonic()
      var seen = 0
      while screen.next() is some(:item(_)) {
        check(Clock.monotonic() - began >= 450ms, "no clock or pause is cut short")
        seen += 1
      }

      check(seen == count, "every stalled download is replaced")
    })
  }
}

fn failing(_attempt: Int, _passed_on: Int) -> Listed<Int> { from_list([], offline) }

// The fastest of three tries is checked, since a busy machine may hold up any one of them.
fn check_endless_retries() {
  stream = retry(failing, unlimited, 0s, 0s)
  with Hub = stream.hub(1) {
    times = List.filled_by(3, _ => (copy stream).subscribe((edit screen) => {
      screen.request(1)
      began = Clock.monotonic()
      check(screen.try_next() is none, "try_next returns with no signal")
      _ = tasks.limit_waits(50ms, () => screen.next()) catch :timed_out {
        return Clock.monotonic() - began
      }

      forever
    }))

    check(times.any(time => time < 100ms), "endless retries notice a deadline")
  }
}

fn is_never_found(number: Int) -> Bool { "{number}".repeat(50_000).contains("x") }

// Each pull of this filter takes longer than the limit. A simulated clock stands still for that.
fn check_slow_filter() {
  stream = range(0, Int.max_value()).filter(is_never_found).timeout(100us)
  with Hub = stream.hub(thread_count) {
    run(stream, (edit screen) => {
      screen.request(unlimited)
      check(screen.next() is some(:failed(_)), "a stream's own work isn't taken for a late read")
    })
  }
}

fn check_stop_from_another_thread() {
  stream = merge_all([retry(failing, 1, 1h, 1h)])
  with Hub = stream.hub(2) {
    cores.each(2, thread => {
      if thread == 1 {
        _ = tasks.sleep(50ms)
        return stream.stop()
      }

      signal = tasks.limit_waits(1m, () => stream.subscribe((edit screen) => {
        screen.request(1)
        screen.next()
      }))

      check(signal is some(:failed(Failure { code: "interrupted", .. })), "a stop ends a pause")
    })
  }
}

fn main() {
  check_endless_retries()
  check_slow_filter()
  check_stop_from_another_thread()
  check_gallery(200_000)
  check_stalls(hopeless(0).on_thread(2), 1)
  check_stalls(merge_all(List.filled_by(10_000, hopeless)), 10_000)
  check_stalls(merge_all(List.filled_by(10_000, hopeless_by_copies)), 10_000)
  check_one_run(2_000_000)
}
