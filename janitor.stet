// Cleans up after a unit of work that a panic or a limit has stopped while it was using the hub.
//
// A `cleanup` can't do that, since it can't name a port that has a type parameter. So the hub
// records which unit holds each lane and board, and whoever else is using the hub does the work.
// A limit can stop a unit between any two calls of the hub, and that includes a janitor's.
import tasks
import ./calls
import ./cargo { Cargo }
import ./hub { Hub }
import ./serving

internal type Janitor<C: Cargo> { alarm: tasks.Notify, end_wake: tasks.EndWake }

// From now on, the others clean up if this unit is stopped. `attend` has to follow.
internal fn Janitor.sign_in() -> Janitor<C> {
  (alarm, end_wake) = Hub<C>.sign_in(0)
  Janitor { alarm, end_wake }
}

// Runs `work`, and meanwhile cleans up after the others. Then it signs out.
internal fn Janitor.attend<C: Cargo, R: Owned, E>(self, work: fn() -> R fails E) -> R fails E {
  result = tasks.cancel_when(work, () => watch<C>(@alarm)) catch failure {
    Hub<C>.sign_out(0, @end_wake)
    fail failure
  }

  Hub<C>.sign_out(0, @end_wake)
  result
}

// Sweeps at once, and then at each alarm until the task is canceled.
fn watch<C: Cargo>(alarm: tasks.Notify) {
  _ = alarm.wait_until(() => {
    Janitor<C>.sweep()
    false
  })
}

// Cleans up after each stopped unit that nobody else is seeing to. Every step is safe to repeat.
internal fn Janitor.sweep() {
  for unit in Hub<C>.adopt_stopped(0) {
    for thread in 0..Hub<C>.layout(0).thread_count {
      for server in Hub<C>.servers(thread) {
        if server.unit == unit { serving.leave<C>(thread, server) }
      }

      for lease in Hub<C>.leases(thread) {
        if Hub<C>.evict(lease.lane.stripe, lease, unit) { Hub<C>.release(thread, lease.lane) }
      }
    }

    for stripe in 0..Hub<C>.layout(0).stripe_count { Hub<C>.close_all_of(stripe, unit) }
    if Hub<C>.end_subscribers_of(0, unit) { serving.stop<C>() }

    // The unit may have been stopped while it was passing news down, so everyone looks again.
    for stripe in 0..Hub<C>.layout(0).stripe_count { calls.tell_all<C>(Hub<C>.listeners(stripe)) }
    Hub<C>.forget(0, unit)
  }
}
