// The tasks that do the hub's jobs on one thread.
//
// Each job has a task to itself, so a stream that waits doesn't hold up the others on its thread.
// These aren't `tasks.workers`, since that would copy every batch on its way through the hub, and
// would leave a consumer waiting forever after a panic.
import tasks { Notify }
import ./cargo { Cargo }
import ./demand { Thread }
import ./hub { Hub, Worker }

// Does the thread's jobs until the hub is stopped or the task is canceled.
internal fn serve<C: Cargo>(thread: Thread) {
  bell = Hub<C>.bells(thread).stopped
  tasks.cancel_when(
    () => hire<C>(thread, 1),
    () => { _ = bell.wait_until(() => Hub<C>.is_stopped()) },
  )
}

// Hires `count` workers when the thread first runs short, twice as many the next time, and so on.
// allow(may-not-terminate): each call waits for more jobs than there are workers, and a cancel ends it.
fn hire<C: Cargo>(thread: Thread, count: Size) {
  bell = Hub<C>.bells(thread).short_of_workers
  if tasks.is_canceled() or not bell.wait_until(() => Hub<C>.hire(thread, count)) { return }
  _ = tasks.all(
    () => tasks.each_index(count, _ => work<C>(thread)),
    () => hire<C>(thread, count * 2),
  )
}

// Does one job after another, until the task is canceled.
fn work<C: Cargo>(thread: Thread) {
  bell = Hub<C>.bells(thread).job_posted
  worker = Worker { wake: Notify.new(), stop: Notify.new() }
  while take bell.wait_for_item(() => Hub<C>.claim(thread, worker)) is :ok(job) {
    lane = job.lane
    var cargo = take job.cargo

    // Closing the lane interrupts whatever its stream is waiting for.
    tasks.cancel_when(
      () => cargo.produce(
        lane,
        worker.wake,
        (call, edit sent) => Hub<C>.call(worker.wake, call, edit sent),
      ),
      () => { _ = worker.stop.wait_until(() => not Hub<C>.is_open(lane)) },
    )

    Hub<C>.add_idle(thread, 1)
  }

  Hub<C>.add_idle(thread, -1)
}
