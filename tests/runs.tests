// Several screens that each call `run` on one hub.
import cores
import sim
import tasks
import ../demand {
  Concatenated, Crossed, Failure, Fetched, Range, Stream, Subscription, Thread, range,
}
import ../faults { interrupted }
import ../helpers {
  Footprint, Received, RequestLog, Requests, Script, broken, numbers, read_all, steady,
  thread_count,
}
import ../hub { Hub }

// Sends the numbers from 1 to `count`, one every 10 ms.
fn feed(count: Int, thread: Thread) -> Fetched<Script> {
  steady(numbers(1, count + 1), 10ms, thread)
}

with Hub = feed(0, 0).hub(threads: 2)

fn run_to_completion(count: Int, feed_thread: Thread, thread: Thread) {
  feed(count, feed_thread).run(thread, (edit screen) => {
    expect read_all(edit screen) == Received { items: numbers(1, count + 1) }
  })
}

// Runs two screens at once, on both threads of one hub.
fn run_both(first: concurrent fn(Thread), second: concurrent fn(Thread)) {
  is_swapped = each(false, true)
  cores.each(2, thread => {
    _ = tasks.all(
      () => if is_swapped { second(thread) } else { first(thread) },
      () => if is_swapped { first(thread) } else { second(thread) },
    )
  })
}

test "a short feed's end doesn't cut off a long one" {
  feed_thread = each(0, 1)
  run_both(
    thread => run_to_completion(3, feed_thread, thread),
    thread => run_to_completion(30, feed_thread, thread),
  )
}

test "a subscriber's failure is its own run's, and doesn't cut off another" {
  feed_thread = each(0, 1)
  run_both(
    thread => {
      if thread > 0 { return run_to_completion(3, feed_thread, thread) }
      expect feed(3, feed_thread).run(0, (edit screen) => {
        screen.request(1)
        if screen.next() == :item(1) { fail broken }
      }) fails Failure { code: "broken", .. }
    },
    thread => run_to_completion(30, feed_thread, thread),
  )
}

test "a screen that leaves without waiting doesn't cut off one that was started with it" {
  run_both(
    thread => feed(3, 1).run(thread, (edit _screen) => {}),
    thread => run_to_completion(30, 1, thread),
  )
}

fn run_until_panic(wanted: Size, thread: Thread) {
  tasks.isolated(() => feed(3, 1).run(thread, (edit screen) => {
    screen.request(wanted)
    _ = screen.next()
    panic("the screen has a bug")
  })) catch tasks.StopReport(_) {}
}

test "a run whose subscriber panics no longer counts as going" {
  sim.allow_panics(1)
  wanted = each(0, 1)
  run_both(thread => run_until_panic(wanted, thread), thread => run_to_completion(30, 1, thread))
}

test "a run that's stopped doesn't take another screen's crossing with it" {
  sim.allow_panics(1)
  run_both(thread => run_until_panic(1, thread), thread => run_to_completion(30, 0, thread))
}

test "a run that's canceled on every thread doesn't take another screen's crossing with it" {
  feed_thread = each(0, 1)
  run_both(
    thread => tasks.limit_waits(50ms, () => {
      feed(30, 1).run(thread, (edit _screen) => { _ = tasks.sleep(1h) })
    }),
    thread => run_to_completion(30, feed_thread, thread),
  )
}

test "if the only run's subscriber panics, the other threads' calls return" {
  sim.allow_panics(1)
  cores.each(2, thread => run_until_panic(1, thread))
  expect feed(3, 1).subscribe((edit screen) => read_all(edit screen)).failure == interrupted
}

type Few = Int where 0 <= it <= 4
type ThreadNumber = Int where 0 <= it <= 2
type Exit = returns | fails_itself | panics | is_canceled

// A screen idles for a while, and then reads up to `wanted` of a feed that crosses two threads.
data Screen { idles: Few, count: Few, wanted: Few, route: [ThreadNumber; 2], exit: Exit }
type Screens = List<Screen> where 1 <= it.size <= 4

fn Screen.stream(self) -> Crossed<Fetched<Script>> {
  feed(@count, @route[0]).on_thread(@route[1], buffer: 2)
}

// Expects what the screen would get if it were alone. Waking `closing` cancels it on every thread.
fn Screen.show(
  self,
  edit subscription: Subscription<Crossed<Fetched<Script>>>,
  closing: tasks.Notify,
) {
  _ = tasks.sleep(10ms * @idles)
  subscription.request(@wanted)
  for number in 1..=min(@wanted, @count) { expect subscription.next() == :item(number) }
  if @wanted > @count { expect subscription.next() == :complete }
  match @exit {
    :returns => {}
    :fails_itself => fail broken
    :panics => panic("the screen has a bug")
    :is_canceled => closing.wake_all()
  }
}

fn Screen.run(self, thread: Thread, start: MonotonicTime, closing: tasks.Notify) {
  exit = tasks.isolated(() => tasks.cancel_on_wake(closing, () => {
    @stream().run(thread, (edit own) => {
      _ = tasks.sleep(start - Clock.monotonic())
      @show(edit own, closing)
    }) catch Failure(_) {
      return Exit.fails_itself
    }

    :returns
  })) catch tasks.StopReport(_) {
    :panics
  }

  expect exit == if thread > 0 or @exit is :is_canceled { :returns } else { @exit }
}

test "however the others end, each screen gets what it would alone, and every run returns" (
  screens: Screens,
) {
  sim.allow_panics(screens.count(screen => screen.exit is :panics))
  any_stream = screens[0].stream()
  closings = screens.map(_ => tasks.Notify.new())
  start = Clock.monotonic() + 1m

  // An app has to make all of its calls in the same order on every thread, and a simulation may
  // reorder those that are made together. These sources use no providers, so that shows only when a
  // screen is canceled. The calls are spaced out then, and otherwise are left to race.
  gap = if screens.any(screen => screen.exit is :is_canceled) { 10s } else { 0s }
  with Hub = any_stream.hub(thread_count) {
    simulate(only: [], () => cores.each(thread_count, thread => {
      tasks.each_index(screens.size, at => {
        _ = tasks.sleep(gap * at)
        screens[at].run(thread, start, closings[at])
      })
    }))

    expect any_stream.stats().open_lanes == 0
  }
}

test "a screen whose own call ends just as its crossing starts isn't left waiting" {
  sim.set_max_delay(0ms)
  closing = tasks.Notify.new()
  simulate(
    only: [],
    () => run_both(
      thread => tasks.cancel_on_wake(if thread == 1 { closing } else { tasks.Notify.new() }, () => {
        feed(3, 1).run(thread, (edit screen) => {
          _ = tasks.sleep(1s)
          closing.wake_all()
          expect tasks.limit_waits(1m, () => read_all(edit screen)) succeeds
        })
      }),
      thread => feed(3, 1).run(thread, (edit screen) => {
        _ = screen.try_next()
        screen.cancel()
        _ = tasks.sleep(1h)
      }),
    ),
  )
}

type Gallery = Concatenated<Range, Crossed<Range>>

// How thread 1 is served. A screen's own call may be late, or may leave as soon as it comes.
type Service = own_calls | late_calls | plain_serve | both | own_calls_and_then_plain

fn picture(number: Int) -> Crossed<Range> { range(number, number + 1).on_thread(1) }

fn serve_crowd(gallery: Gallery, service: Service, screens: Int) {
  if service is :plain_serve { return gallery.serve(1) }
  _ = tasks.all(
    () => if service is :both | :own_calls_and_then_plain { gallery.serve(1) },
    () => {
      if service is :late_calls | :own_calls_and_then_plain { _ = tasks.sleep(1ms) }
      time = if service is :own_calls_and_then_plain { 0s } else { forever }
      tasks.limit_waits(
        time,
        () => tasks.each_index(screens, _ => gallery.run(1, (edit _own) => {})),
      )
    },
  )
}

// A simulated clock moves a little at each wait, so this counts those, the same on every machine.
fn time_for(screens: Int, service: Service) -> Duration {
  gallery = range(0, 30).concat_map(picture, ahead: 2)
  start = Clock.monotonic()
  with Hub = gallery.hub(threads: 2) {
    cores.each(2, thread => {
      if thread == 1 { return serve_crowd(gallery, service, screens) }
      tasks.each_index(screens, _ => gallery.run(0, (edit screen) => {
        expect read_all(edit screen) == Received { items: numbers(0, 30) }
      }))
    })
  }

  Clock.monotonic() - start
}

test "however their thread is served, twice the screens cost about twice as much" {
  sim.set_max_delay(0ms)
  service = each(Service.all)
  expect time_for(100, service) * 2 <= time_for(50, service) * 5
}

type Micros = Int where 1 <= it <= 150

test "wherever a limit stops a screen's call on another thread, just that screen is interrupted" (
  cpu: Micros,
) with Requests = RequestLog {} {
  sim.allow_panics(1)
  gallery = range(0, 30).concat_map(picture, ahead: 2)
  with Hub = gallery.hub(thread_count) {
    simulate(only: [], () => cores.each(2, thread => tasks.each_index(2, at => {
      _ = tasks.sleep(1s * at)
      if thread == 1 and at == 1 {
        return tasks.isolated(limits: tasks.Limits { cpu: :total(1us * cpu) }, () => {
          _footprint = Footprint.new()
          gallery.run(1, (edit _screen) => {})
        }) catch tasks.StopReport(_) {}
      }

      gallery.run(thread, (edit screen) => {
        _ = tasks.sleep(1m)
        received = tasks.limit_waits(1h, () => read_all(edit screen))
        expect received.items == numbers(0, received.items.size)
        expect received.failure == if received.items.size < 30 { interrupted } else { none }
        expect at == 1 or received.failure is none
      })
    })))

    expect gallery.stats().open_lanes == 0
  }
}
