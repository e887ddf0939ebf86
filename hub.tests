import ./cargo { Link }

data Batch { numbers: List<Int> }

Batch is Cargo {
  fn absorb(edit self, edit later: Batch) { @numbers.append(replace(edit later.numbers, [])) }
  fn produce(edit self, _lane: LaneId, _wake: Notify, _link: Link<Batch>) {}
}

fn call(take call: Call, take numbers: List<Int> = []) -> (Reply, List<Int>) {
  var cargo: Batch? = Batch { numbers }
  reply = Hub<Batch>.call(Notify.new(), call, edit cargo)
  (reply, cargo?.numbers else [])
}

fn open(job: Int) -> LaneId {
  (:opened(lane), _) = call(:open(0), [job]) else panic("a lane always opens")
  lane
}

fn claim_job() -> Job<Batch>? {
  Hub<Batch>.claim(0, Worker { wake: Notify.new(), stop: Notify.new() })
}

// Opens a lane that has a producer, and has requested `count` items.
fn running_lane(count: Size) -> LaneId {
  lane = open(0)
  expect Hub<Batch>.hire(0, 1) and claim_job() is not none
  _ = call(:request(lane, count))
  lane
}

with Hub = Lanes<Batch>.new(1)

test "deliveries are collected in order, and the end comes with the last" {
  lane = running_lane(5)
  expect call(:deliver(lane, 2, none), [1, 2]) == (:owed(3), [])
  expect call(:deliver(lane, 1, none), [3]) == (:owed(2), [])
  expect call(:collect(lane)) == (:collected(none), [1, 2, 3])
  expect call(:collect(lane)) == (:collected(none), [])
  _ = call(:deliver(lane, 1, :complete), [4])
  expect call(:collect(lane)) == (:collected(:complete), [4])
}

test "a consumer is woken once, and only after it has found nothing" {
  lane = running_lane(9)
  _ = call(:deliver(lane, 1, none), [1])
  _ = call(:collect(lane))
  _ = call(:deliver(lane, 1, none), [2])
  _ = call(:collect(lane))
  expect Hub<Batch>.stats().wakeups == 0

  _ = call(:collect(lane))
  _ = call(:deliver(lane, 1, none), [3])
  _ = call(:deliver(lane, 1, none), [4])
  expect Hub<Batch>.stats().wakeups == 1
}

test "a producer is woken once, and only after it has run out of requests" {
  lane = running_lane(1)
  _ = call(:request(lane, 1))
  expect call(:deliver(lane, 2, none), [1, 2]).0 == :owed(0)
  expect Hub<Batch>.stats().wakeups == 0

  _ = call(:request(lane, 1))
  _ = call(:request(lane, 1))
  expect Hub<Batch>.stats().wakeups == 1
}

test "a closed lane hands back its items, and takes no more" {
  lane = running_lane(5)
  _ = call(:deliver(lane, 1, none), [1])
  expect call(:close(lane)) == (:done, [1])
  expect call(:deliver(lane, 1, none), [2]) == (:closed, [2])
  expect not Hub<Batch>.is_open(lane) and Hub<Batch>.stats().open_lanes == 0
}

test "jobs are claimed oldest first, apart from those that were withdrawn" {
  lanes = [10, 20, 30].map(open)
  expect call(:collect(lanes[0])) == (:collected(none), [])
  expect call(:close(lanes[1])) == (:done, [20])
  expect Hub<Batch>.hire(0, 2) and not Hub<Batch>.hire(0, 1)
  expect claim_job() == Job { lane: lanes[0], cargo: Batch { numbers: [10] } }
  expect claim_job() == Job { lane: lanes[2], cargo: Batch { numbers: [30] } }
  expect claim_job() is none
}
