// The tasks that do the hub's jobs on one thread.
//
// Each lane has a task to itself, so a stream that waits doesn't hold up the others on its thread.
// These aren't `tasks.workers`, since that would copy every batch on its way through the hub.
import tasks
import ./attention { ProducerAttention }
import ./calls { Caller }
import ./cargo { Cargo }
import ./demand { Thread }
import ./hub { Hub }
import ./janitor { Janitor }
import ./lane { Job, Keys }
import ./layout { Address }
import ./reader { Reader }
import ./serving
import ./staff { Run, Server, Team }

// Does the jobs that a plain `serve` may, until the hub is stopped or the task is canceled.
internal fn serve<C: Cargo>(thread: Thread) {
  janitor = sign_in<C>(thread)
  serve_team(janitor, thread, :plain, () => {})
}

// The same, for the jobs of the thread's next run. `beside` runs meanwhile.
internal fn run<C: Cargo>(thread: Thread, beside: fn(Run)) {
  // A run is numbered before any wait, which could change the order of the calls. It has signed in
  // by then, so its crossings can't be left waiting for a call that was stopped.
  janitor = sign_in<C>(thread)
  number = Hub<C>.next_run(thread, tasks.current_unit())
  serve_team(janitor, thread, :run(number), () => beside(number))
}

fn sign_in<C: Cargo>(thread: Thread) -> Janitor<C> {
  if thread >= Hub<C>.layout(0).thread_count {
    panic("a call serves a thread that its hub doesn't have")
  }

  Janitor<C>.sign_in()
}

fn serve_team<C: Cargo>(janitor: Janitor<C>, thread: Thread, team: Team, beside: fn()) {
  server = Server { unit: tasks.current_unit(), team }
  serving.join<C>(thread, server)
  janitor.attend(() => { _ = tasks.all(beside, () => serve_until<C>(thread, server)) })
}

fn serve_until<C: Cargo>(thread: Thread, server: Server) {
  bells = Hub<C>.bells(thread, server.team)
  tasks.cancel_when(
    () => hire<C>(thread, server, bells.lane_added, 0),
    () => {
      // It leaves as soon as it's canceled, since its workers' sources may be slow to finish.
      _ = bells.stopped.wait_until(() => Hub<C>.is_stopped(thread))
      serving.leave<C>(thread, server)
    },
  )
}

// Starts workers for the server's lanes after the first `known`, as those are added.
// allow(may-not-terminate): each call waits for more lanes than there are workers, and a cancel ends it.
fn hire<C: Cargo>(thread: Thread, server: Server, bell: tasks.Notify, known: Size) {
  :ok(lanes) = bell.wait_for_item(() => {
    added = Hub<C>.lanes_for(thread, server.team, known)
    if added.is_empty() { none } else { added }
  }) else return

  _ = tasks.all(
    () => tasks.each_index(lanes.size, at => work<C>(thread, server, lanes[at])),
    () => hire<C>(thread, server, bell, known + lanes.size),
  )
}

// Does a lane's jobs, until the task is canceled.
fn work<C: Cargo>(thread: Thread, server: Server, lane: Address) {
  keys = Hub<C>.keys(lane.stripe, lane.at)
  while tasks.may_wait() {
    // Closing the lane interrupts whatever its stream is waiting for. The task that watches for
    // that is kept from job to job, and is gone before a closed lane is used again.
    job = take next_job<C>(server, lane, keys) else return
    var first: Job<C>? = job
    was_abandoned = tasks.cancel_when(
      () => {
        while take (first.take() else next_job<C>(server, lane, keys)) is some(next) {
          if not produce(next, thread, server, lane, keys) { return true }
        }

        false
      },
      () => {
        _ = keys.stop.wait_until(() => Hub<C>.is_abandoned(lane.stripe, lane.at))
      },
    )

    if was_abandoned { Hub<C>.release(thread, lane) }
  }
}

fn next_job<C: Cargo>(server: Server, lane: Address, keys: Keys) -> Job<C>? {
  :ok(job) =
    take keys.job.wait_for_item(() => Hub<C>.claim(lane.stripe, lane.at, server)) else return none
  job
}

// Does one job, and returns false if its lane was closed before the end could be delivered.
fn produce<C: Cargo>(
  take job: Job<C>,
  thread: Thread,
  server: Server,
  lane: Address,
  keys: Keys,
) -> Bool {
  var is_open = true
  var reader = Reader<C, ProducerAttention> {
    caller: Caller { key: keys.wake, unit: server.unit, screen: job.screen },
    attention: ProducerAttention { thread },
  }

  job.cargo.produce(lane, keys.wake, (call, edit cargo) => {
    reply = reader.answer(tasks.Notify.wake_all, call, edit cargo)
    if reply is :closed { is_open = false }
    reply
  })

  is_open
}
