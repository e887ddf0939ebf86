// The threads, and the tasks on them that do the hub's jobs.
//
// Each job has a task to itself, so a stream that waits doesn't hold up the others on its thread.
// These aren't `tasks.workers`, since that would copy every batch on its way through the hub, and
// would leave a consumer waiting forever after a panic.
import cores
import tasks { Notify }
import ./cargo { Cargo }
import ./demand { NoThread, Thread, ThreadCount }
import ./hub { Hub, Worker }

locked port Crew = cores.Crew<Thread>
locked port Shift = ShiftState { end, has_ended }

type ShiftState { is_over: Bool = false }

fn ShiftState.end(edit self, ended: Notify) {
  @is_over = true
  ended.wake_all()
}

fn ShiftState.has_ended(self) -> Bool { @is_over }

internal fn with_threads<R: Copy + Owned, E: Copy>(
  count: ThreadCount,
  serve: concurrent fn(Thread),
  body: concurrent fn() -> R fails E,
) -> R fails E | NoThread {
  ended = Notify.new()
  with Crew = cores.Crew<Thread>.new(), Shift = ShiftState {} {
    cores.with_threads(
      Crew,
      () => {
        for thread in 1..count {
          if not Crew.start(thread) { fail NoThread { thread } }
        }

        // If `body` fails, `cores.with_threads` cancels the other threads.
        result = tasks.cancel_when(body, () => {
          serve(0)
          _ = tasks.sleep(forever)  // Returning would cancel `body`.
        })

        Shift.end(ended)
        result
      },
      thread => tasks.cancel_when(
        () => serve(thread),
        () => { _ = ended.wait_until(() => Shift.has_ended()) },
      ),
    )
  }
}

// Hires `count` workers when the thread first runs short, twice as many the next time, and so on.
internal fn serve<C: Cargo>(thread: Thread, count: Size = 1) {
  bell = Hub<C>.bells(thread).short_of_workers
  if tasks.is_canceled() or not bell.wait_until(() => Hub<C>.hire(thread, count)) { return }
  _ = tasks.all(
    () => tasks.each_index(count, _ => work<C>(thread)),
    () => serve<C>(thread, count * 2),
  )
}

// Does one job after another, until the task is canceled.
fn work<C: Cargo>(thread: Thread) {
  bell = Hub<C>.bells(thread).job_posted
  worker = Worker { wake: Notify.new(), stop: Notify.new() }
  while take bell.wait_for_item(() => Hub<C>.claim(thread, worker)) is :ok(job) {
    lane = job.lane
    var cargo = take job.cargo

    // Closing the lane interrupts whatever its stream is waiting for.
    tasks.cancel_when(
      () => cargo.produce(
        lane,
        worker.wake,
        (call, edit sent) => Hub<C>.call(worker.wake, call, edit sent),
      ),
      () => { _ = worker.stop.wait_until(() => not Hub<C>.is_open(lane)) },
    )

    Hub<C>.add_idle(thread, 1)
  }

  Hub<C>.add_idle(thread, -1)
}
