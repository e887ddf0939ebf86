import tasks
import ../demand {
  Fetched, Listed, Outlet, Progress, Source, from_list, from_source, merge_all, range,
}
import ../faults { interrupted }
import ../helpers {
  Flood, Received, RequestLog, Requests, Script, collect, run, scripted, thread_count,
}
import ../hub { Hub }

with Requests = RequestLog {}

const placeholder = 0

// A stored function can't use a port, so its calls are counted by the sources that it makes.
data Placeholder {}

Placeholder is Items, Source {
  Item = Int

  fn fetch(edit self, edit outlet: Outlet<Int>) -> Progress {
    Requests.add(placeholder)
    outlet.send(placeholder)
    :complete
  }
}

fn show_placeholder(_failure: Failure) -> Fetched<Placeholder> { from_source(Placeholder {}, 2) }

fn skip(_failure: Failure) -> Listed<Int> { from_list([]) }

fn refuse(_failure: Failure) -> Listed<Int> { panic("no fallback should be made") }

fn picture<Second: Stream + Items of Int>(
  number: Int,
  take replacement: fn(Failure) -> Second,
) -> WithFallback<Fetched<Script>, Second> {
  scripted([:pause(10ms), if number == 3 { :break_down } else { :send(number) }])
    .fallback(replacement)
}

fn picture_or_placeholder(number: Int) -> WithFallback<Fetched<Script>, Fetched<Placeholder>> {
  picture(number, show_placeholder)
}

fn picture_or_nothing(number: Int) -> WithFallback<Fetched<Script>, Listed<Int>> {
  picture(number, skip)
}

test "a picture that fails is replaced by a placeholder, which is made once" {
  gallery = range(1, 6).concat_map(picture_or_placeholder, ahead: 2)
  expect collect(gallery) == Received { items: [1, 2, placeholder, 4, 5] }
  expect Requests.all() == [placeholder]
}

test "a picture that fails is left out by a fallback to an empty stream" {
  gallery = range(1, 6).concat_map(picture_or_nothing, ahead: 2)
  expect simulate(only: [], () => collect(gallery)) == Received { items: [1, 2, 4, 5] }
}

fn backup(failure: Failure) -> Listed<Int> {
  if failure.code != "a" { panic("it's given the first stream's failure") }
  from_list([10, 11, 12], Failure { code: "b" })
}

test "a fallback takes over what's still requested, and its own failure is the end" {
  stream = from_list([1, 2], Failure { code: "a" }).fallback(backup)
  with Hub = stream.hub(1) {
    stream.subscribe((edit screen) => {
      screen.request(3)
      if each(false, true) {
        expect screen.next_batch() == :item([1, 2, 10])
      } else {
        for number in [1, 2, 10] { expect screen.next() == :item(number) }
      }

      expect screen.next() is none
      screen.request(2)
      expect screen.next() == :item(11) and screen.next() == :item(12)
      expect screen.next() == :failed(Failure { code: "b" })
    })
  }
}

test "a merge reads on if the first stream's last item used up the request" {
  stream = merge_all([from_list([1], Failure { code: "a" }).fallback(backup)])
  expect collect(stream, 1).items == [1, 10, 11, 12]
}

test "a stream that completes or is interrupted isn't replaced" {
  failure: Failure? = each(none, interrupted, Failure { code: "interrupted" })
  expect collect(from_list([1], failure).fallback(refuse)) == Received { items: [1], failure }
}

test "the first stream is released when the second takes over" {
  stream = from_source(Flood {}, 1).merge(scripted([:pause(1s), :break_down])).fallback(stall)
  with Hub = stream.hub(thread_count) {
    run(stream, (edit screen) => {
      expect screen.next() is none and stream.stats().open_lanes == 2
      _ = tasks.sleep(1m)
      expect screen.next() is none and stream.stats().open_lanes == 1
      screen.cancel()
      expect stream.stats().open_lanes == 0
    })
  }
}

fn stall(_failure: Failure) -> Fetched<Script> { scripted([:pause(1h)]) }

test "no fallback is made after a cancel" {
  stream = scripted([:pause(1s), :break_down]).fallback(refuse).on_thread(2)
  with Hub = stream.hub(thread_count) {
    run(stream, (edit screen) => {
      expect screen.next() is none
      _ = tasks.sleep(500ms)
      screen.cancel()
      _ = tasks.sleep(1m)
      expect stream.stats().open_lanes == 0
    })
  }
}
