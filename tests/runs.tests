// Several screens that each call `run` on one hub.
import cores
import tasks
import ../demand { Failure, Fetched, Stream, Thread }
import ../helpers { Received, Script, Step, broken, numbers, read_all, scripted }
import ../hub { Hub }

// Sends the numbers from 1 to `count`, one every 10 ms.
fn feed(count: Int, thread: Thread) -> Fetched<Script> {
  var steps = List<Step>()
  for number in 1..=count { steps.extend([Step.pause(10ms), :send(number)]) }
  scripted(steps, thread)
}

with Hub = feed(0, 0).hub(threads: 2)

fn run_to_completion(count: Int, feed_thread: Thread, thread: Thread) {
  feed(count, feed_thread).run(thread, (edit screen) => {
    expect read_all(edit screen) == Received { items: numbers(1, count + 1) }
  })
}

// Runs two screens at once, on both threads of one hub.
fn run_both(first: concurrent fn(Thread), second: concurrent fn(Thread)) {
  is_swapped = each(false, true)
  cores.each(2, thread => {
    _ = tasks.all(
      () => if is_swapped { second(thread) } else { first(thread) },
      () => if is_swapped { first(thread) } else { second(thread) },
    )
  })
}

test "a short feed's end doesn't cut off a long one" {
  feed_thread = each(0, 1)
  run_both(
    thread => run_to_completion(3, feed_thread, thread),
    thread => run_to_completion(30, feed_thread, thread),
  )
}

test "a subscriber's failure is its own run's, and doesn't cut off another" {
  feed_thread = each(0, 1)
  run_both(
    thread => {
      if thread > 0 { return run_to_completion(3, feed_thread, thread) }
      expect feed(3, feed_thread).run(0, (edit screen) => {
        screen.request(1)
        if screen.next() == :item(1) { fail broken }
      }) fails Failure { code: "broken", .. }
    },
    thread => run_to_completion(30, feed_thread, thread),
  )
}

test "a screen that leaves without waiting doesn't cut off one that was started with it" {
  run_both(
    thread => feed(3, 1).run(thread, (edit _screen) => {}),
    thread => run_to_completion(30, 1, thread),
  )
}
