// A timeout, a retry and a fallback together, with the time of every signal.
import sim
import tasks
import ../demand {
  Failure, Fetched, Items, Listed, Outlet, Progress, Retried, Source, Stream, Timed, WithFallback,
  from_list, from_source, merge_all, range, retry,
}
import ../helpers {
  RequestLog, Requests, Script, Step, Timeline, expect_all_released, left_of, numbers, read_timed,
  scripted, steady, thread_count, timeline, while_serving,
}
import ../hub { Hub }

with Requests = RequestLog {}

const placeholder = 0

fn show_placeholder(_failure: Failure) -> Listed<Int> { from_list([placeholder]) }

// Logs the milliseconds since `start`, and never sends anything.
data Stall { start: MonotonicTime }

Stall is Items, Source {
  Item = Int

  fn fetch(edit self, edit _outlet: Outlet<Int>) -> Progress {
    Requests.add((Clock.monotonic() - @start).ms())
    _ = tasks.sleep(1h)
    :more
  }
}

fn stalled(_attempt: Int, _passed_on: Int, start: MonotonicTime) -> Timed<Fetched<Stall>> {
  from_source(Stall { start }, 1).timeout(100ms)
}

fn hopeless_download() -> WithFallback<Retried<Timed<Fetched<Stall>>>, Listed<Int>> {
  retry(stalled(_, _, Clock.monotonic()), 2, 50ms, 1s).fallback(show_placeholder)
}

test "a download that always stalls is tried three times, and then replaced" {
  download = hopeless_download()
  signals = if each(false, true) { timeline(download.on_thread(2)) } else { timeline(download) }
  expect signals == [(450, :item(placeholder)), (450, :complete)]
  expect Requests.all() == [0, 150, 350]
}

test "the short form of retry gives a stalled download a new clock at each attempt" {
  download = from_source(Stall { start: Clock.monotonic() }, 1)
    .timeout(100ms)
    .retry(2, 50ms, 1s)
    .fallback(show_placeholder)
  signals = if each(false, true) { timeline(download.on_thread(2)) } else { timeline(download) }
  expect signals == [(450, :item(placeholder)), (450, :complete)]
  expect Requests.all() == [0, 150, 350]
}

test "its clocks and pauses hold up no other input of a merge" {
  stream = hopeless_download().merge(steady(numbers(1, 31), 20ms))
  signals = if each(false, true) { timeline(stream.on_thread(2)) } else { timeline(stream) }

  var expected: Timeline<Int> = List.filled_by(30, i => (20 * (i + 1), :item(i + 1)))
  expected.insert(22, (450, :item(placeholder)))
  expect signals == expected + [(600, :complete)] and Requests.all() == [0, 150, 350]
}

// Times are in steps of 10 ms, and a limit falls halfway between two, so that there are no ties.
type Ticks = Int where 0 <= it <= 5
type Gaps = List<Ticks> where it.size <= 3
type Ending = completes | breaks_down | stalls

// An attempt waits for each gap and then sends an item. Those that aren't listed stall at once.
data Attempt { gaps: Gaps, last_gap: Ticks, ending: Ending }
type Attempts = List<Attempt> where it.size <= 5

data DownloadPlan {
  attempts: Attempts,
  limit: Ticks,
  max_retries: Ticks,
  first_pause: Ticks,
  longest_pause: Ticks,
  retries_timeouts: Bool,
}

fn DownloadPlan.attempt(self, number: Int) -> Attempt {
  @attempts.get(number - 1) else Attempt { gaps: [], last_gap: 0, ending: :stalls }
}

fn make_attempt(number: Int, passed_on: Int, download: DownloadPlan) -> Timed<Fetched<Script>> {
  attempt = download.attempt(number)
  var steps = List<Step>()
  for at, gap in attempt.gaps {
    steps.extend([Step.pause(10ms * gap), :send(passed_on + at + 1)])
  }

  steps.push(:pause(10ms * attempt.last_gap))
  if attempt.ending is :breaks_down { steps.push(:break_down) }
  if attempt.ending is :stalls { steps.push(:pause(1h)) }
  scripted(steps).timeout(10ms * download.limit + 5ms)
}

fn is_worth_retrying(failure: Failure, retries_timeouts: Bool) -> Bool {
  retries_timeouts or failure.code != "timeout"
}

// The placeholder says which failure it stands for.
fn explain(failure: Failure) -> Listed<Int> {
  from_list([if failure.code == "timeout" { -1 } else { -2 }])
}

fn DownloadPlan.stream(self) -> WithFallback<Retried<Timed<Fetched<Script>>>, Listed<Int>> {
  retry(
    make_attempt(_, _, self),
    @max_retries,
    10ms * @first_pause,
    10ms * @longest_pause,
    is_worth_retrying(_, @retries_timeouts),
  ).fallback(explain)
}

// What a screen that keeps reading should get, by the rules in demand.stet's comments. This shares
// no code with the operators that it checks.
fn DownloadPlan.plain_timeline(self) -> Timeline<Int> {
  var signals = Timeline<Int>(), now = 0, retries = 0, number = 0
  loop {
    number += 1
    attempt = @attempt(number)
    timely = attempt.gaps.find_where(gap => gap > @limit) else attempt.gaps.size
    for gap in attempt.gaps[..timely] {
      now += 10 * gap
      signals.push((now, :item(signals.size + 1)))
      retries = 0
    }

    is_late = timely < attempt.gaps.size or attempt.last_gap > @limit or attempt.ending is :stalls
    now += if is_late { 10 * @limit + 5 } else { 10 * attempt.last_gap }
    if not is_late and attempt.ending is :completes { return signals + [(now, :complete)] }
    if retries == @max_retries or (is_late and not @retries_timeouts) {
      return signals + [(now, :item(if is_late { -1 } else { -2 })), (now, :complete)]
    }

    now += 10 * min(@first_pause * 2.pow(retries), @longest_pause)
    retries += 1
  }
}

fn stream_of(
  _number: Int,
  download: DownloadPlan,
) -> WithFallback<Retried<Timed<Fetched<Script>>>, Listed<Int>> {
  download.stream()
}

type Setting = alone | crossed | merged | zipped | expanded | switched

test "every signal comes just when a plain model says, inside any operator" (
  download: DownloadPlan,
  setting: Setting,
) {
  stream = download.stream()
  signals = match setting {
    :alone => timeline(stream)
    :crossed => timeline(merge_all([stream]).on_thread(2, 2))
    :merged => timeline(merge_all([merge_all([stream])]))
    :zipped => timeline(merge_all([stream.zip(range(0, 99)).map(left_of)]))
    :expanded => timeline(merge_all([range(0, 1).concat_map(stream_of(_, download))]))
    :switched => timeline(merge_all([range(0, 1).switch_map(stream_of(_, download))]))
  }

  expect signals == download.plain_timeline()
}

type DownloadPlans = List<DownloadPlan> where 2 <= it.size <= 4

test "screens that read at once each keep their own time" (downloads: DownloadPlans) {
  sim.set_max_delay(0ms)
  any_stream = downloads[0].stream()
  with Hub = any_stream.hub(thread_count) {
    simulate(only: [], () => while_serving(any_stream, () => {
      tasks.each_index(downloads.size, at => {
        download = downloads[at]
        expect download.stream().subscribe((edit screen) => read_timed(edit screen))
          == download.plain_timeline()
      })

      _ = tasks.sleep(1s)
      expect_all_released(any_stream)
    }))
  }
}
