import ./budget { Budget }
import ./demand { Emit, Items, Signal, Status, Stream, merge_all, range }
import ./helpers { RequestLog, Requests, Timeline, scripted, timeline }
import ./hub { Hub }

with Requests = RequestLog {}

// Gives its number that many milliseconds after it's first asked, and logs each pull.
data Bell { ms: Int, alarm: Alarm? = none }

Bell is Items, Stream {
  Item = Int
  Cargo = Timing

  fn pull(
    edit self,
    wanted: Size,
    edit _budget: Budget,
    emit: Emit<Int>,
    link: Link<Timing>,
  ) -> Status {
    if wanted == 0 { return :waiting }
    Requests.add(@ms)
    now = read_clock(link)
    alarm = @alarm else set_alarm(link, now + 1ms * @ms)
    @alarm = alarm
    if now < alarm.due { return :waiting }
    emit(@ms)
    :ended(:complete)
  }

  fn cancel(edit self, link: Link<Timing>) {
    if @alarm.take() is some(alarm) { clear_alarm(link, alarm) }
  }
}

test "a subscriber or a producer sleeps until its stream's alarm" {
  bell = Bell { ms: 70 }
  signals = if each(false, true) { timeline(bell.on_thread(1)) } else { timeline(bell) }
  expect signals == [(70, :item(70)), (70, :complete)] and Requests.all().size == 2
}

type Delay = Int where 1 <= it <= 9
type Delays = List<Delay> where 1 <= it.size <= 8

test "merges look at an input again just when its alarm is due" (delays: Delays) {
  bells = merge_all(delays.map(ms => merge_all([Bell { ms }])))
  signals = if each(false, true) { timeline(bells.on_thread(1)) } else { timeline(bells) }
  expected: Timeline<Int> = delays.sorted().map(ms => (ms, :item(ms)))
  expect signals[..delays.size] == expected and Requests.all().size == 2 * delays.size
}

fn bell(ms: Int) -> Bell { Bell { ms } }

test "an alarm that has been cleared wakes nobody" {
  queries = scripted([:send(10), :pause(5ms), :send(80), :pause(1h)])
  stream = queries.switch_map(bell).zip(range(0, 1))
  expect timeline(stream)[0] == (85, :item((80, 0)))
  expect Requests.all() == [10, 80, 80]
}

// This wouldn't compile if the clock were reached, and an app would then have to grant it.
fn read_without_a_clock() -> Signal<Int>? uses tasks {
  stream = merge_all([range(0, 0).on_thread(0)])
  with Hub = stream.hub(1) {
    tasks.cancel_when(
      () => stream.subscribe((edit screen) => {
        screen.request(1)
        screen.next()
      }),
      () => stream.serve(0),
    )
  }
}

expect read_without_a_clock() == :complete
