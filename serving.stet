// How a call of `serve` or `run` joins and leaves its thread, and how the hub is stopped.
// staff.stet says what each of the hub's records of those calls is for.
import tasks
import ./board { Listener }
import ./calls { tell_all }
import ./cargo { Cargo }
import ./demand { Thread }
import ./hub { Hub }
import ./staff { Run, Server }

// A janitor looks for a stopped `serve` in the Staff of its thread's first stripe. So that one is
// the first to be joined, and the last to be left.
internal fn join<C: Cargo>(thread: Thread, server: Server) {
  for stripe in Hub<C>.layout(0).stripes_of(thread) { Hub<C>.add_server(stripe, server) }
}

// Takes the server out of every Staff. Each job that's waiting for it is then offered to the
// others, or fails if none may run it. A janitor can repeat this, if the call was stopped halfway.
internal fn leave<C: Cargo>(thread: Thread, server: Server) {
  for stripe in Hub<C>.layout(0).stripes_of(thread).reversed() {
    tell_all<C>(Hub<C>.remove_server(stripe, server))
  }

  // The stripes have seen to the jobs of a `serve`, which may be in any lane. A run's are in the
  // few lanes that its desk has set aside, so its end needn't look at other screens'.
  :run(run) = server.team else return
  for lane in Hub<C>.lanes_for(thread, server.team, 0) {
    if Hub<C>.offer_again(lane.stripe, lane.at) is some(consumer) { tell_all<C>([consumer]) }
  }

  Hub<C>.dismiss(thread, run)
}

// Stops the hub if this was the last `run` that had its subscriber going.
internal fn end_subscriber<C: Cargo>(run: Run) {
  // A `run` that was started along with this one may not have had a turn yet.
  _ = tasks.sleep(0s)
  if Hub<C>.end_subscriber(0, run) { stop<C>() }
}

// Nobody is woken until every stripe has stopped. The first stripe stops first, so a board that was
// open before that is among those that are told.
internal fn stop<C: Cargo>() {
  var listeners = List<Listener>()
  for stripe in 0..Hub<C>.layout(0).stripe_count { listeners.append(Hub<C>.stop(stripe)) }
  tell_all<C>(listeners)
}
