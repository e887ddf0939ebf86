import ./calls { Caller, HubCall, Reply }
import ./cargo { Link }
import ./helpers { reserve }

data Batch { numbers: List<Int> }

Batch is Cargo {
  fn absorb(edit self, edit later: Batch) { @numbers.append(replace(edit later.numbers, [])) }
  fn produce(edit self, _lane: Address, _wake: Notify, _link: Link<Batch>) {}
}

fn call(take call: HubCall, take numbers: List<Int> = []) -> (Reply, List<Int>) {
  var cargo: Batch? = Batch { numbers }
  caller = Caller { key: Notify.new(), unit: tasks.current_unit() }
  reply = calls.carry_out(caller, Notify.wake_all, call, edit cargo)
  (reply, cargo?.numbers else [])
}

fn open(job: Int, count: Size = 1) -> Address {
  (:opened(lane, _), _) = call(:open(0, count, none), [job]) else panic("a lane always opens")
  lane
}

fn claim_job(lane: Address) -> Batch? {
  Hub<Batch>.claim(lane.stripe, lane.at, Server { unit: tasks.current_unit(), team: :plain })?.cargo
}

// Opens a lane that has a producer, and has requested `count` items.
fn running_lane(count: Size) -> Address {
  lane = open(0, count)
  expect claim_job(lane) is not none
  lane
}

with Hub = new<Batch>(1)

test "deliveries are collected in order, and the end comes with the last" {
  lane = running_lane(5)
  expect call(:deliver(lane, 2, none), [1, 2]) == (:owed(3), [])
  expect call(:deliver(lane, 1, none), [3]) == (:owed(2), [])
  expect call(:collect(0, lane)) == (:collected(3, :more), [1, 2, 3])
  expect call(:collect(0, lane)) == (:collected(0, :more), [])
  _ = call(:deliver(lane, 1, :complete), [4])
  expect call(:collect(0, lane)) == (:collected(1, :ended(:complete)), [4])
}

test "a consumer is woken once, and only after it has found nothing" {
  lane = running_lane(9)
  _ = call(:deliver(lane, 1, none), [1])
  _ = call(:collect(0, lane))
  _ = call(:deliver(lane, 1, none), [2])
  _ = call(:collect(0, lane))

  // It had nothing when it opened the lane.
  expect total_stats<Batch>().wakeups == 1

  _ = call(:collect(0, lane))
  _ = call(:deliver(lane, 1, none), [3])
  _ = call(:deliver(lane, 1, none), [4])
  expect total_stats<Batch>().wakeups == 2
}

test "a producer is woken once, and only after it has run out of requests" {
  lane = running_lane(1)
  _ = call(:request(lane, 1))
  expect call(:deliver(lane, 2, none), [1, 2]).0 == :owed(0)

  // This one is the consumer's.
  expect total_stats<Batch>().wakeups == 1

  _ = call(:request(lane, 1))
  _ = call(:request(lane, 1))
  expect total_stats<Batch>().wakeups == 2
}

test "a closed lane hands back its items, and takes no more" {
  lane = running_lane(5)
  _ = call(:deliver(lane, 1, none), [1])
  expect call(:close(0, lane)) == (:done, [1])
  expect call(:deliver(lane, 1, none), [2]) == (:closed, [2])
  expect not Hub<Batch>.is_abandoned(lane.stripe, lane.at) and total_stats<Batch>().open_lanes == 0
}

test "each job is claimed once, apart from those that were withdrawn" {
  lanes = [10, 20, 30].map(job => open(job))
  expect call(:collect(0, lanes[0])) == (:collected(0, :more), [])
  expect call(:close(0, lanes[1])) == (:done, [20])
  expect lanes.map(claim_job) == [Batch { numbers: [10] }, none, Batch { numbers: [30] }]
  expect lanes.all(lane => claim_job(lane) is none)
}

test "a lane is used again only when both of its ends have finished with it" {
  abandoned = running_lane(1)
  _ = call(:close(0, abandoned))
  unread = running_lane(1)
  _ = call(:deliver(unread, 1, :complete), [1])
  another = open(0)
  expect unread != abandoned and another != abandoned and another != unread

  _ = call(each(HubCall.collect(0, unread), HubCall.close(0, unread)))
  expect running_lane(1) == unread and call(:collect(0, unread)) == (:collected(0, :more), [])
}

test "no two lanes have the same address, however many threads there are" {
  threads = each(1, 3, 128, 200)
  with Hub = new<Batch>(threads) {
    lanes = List.filled_by(600, i => reserve<Batch>(i % threads))
    expect Set.of(lanes).size == 600
  }
}

test "spent items go back to the producer, unless it has fallen quiet" {
  lane = running_lane(9)
  _ = call(:deliver(lane, 1, none), [3])
  expect call(:collect(0, lane), [1, 2]) == (:collected(1, :more), [3])
  expect call(:deliver(lane, 1, none), [4]) == (:owed(7), [1, 2])
  expect call(:collect(0, lane), [3]) == (:collected(1, :more), [4])
  expect call(:collect(0, lane), [4]) == (:collected(0, :more), [4, 3])
}

test "a closed board is used again, and keeps no posts for its next merge" {
  at = Hub<Batch>.open_board(0, :task(Notify.new()), tasks.current_unit())
  other = Hub<Batch>.open_board(0, :task(Notify.new()), tasks.current_unit())
  expect Hub<Batch>.post(0, at, 7) is not none
  Hub<Batch>.close_board(0, at)
  expect Hub<Batch>.post(0, at, 8) is none
  expect Hub<Batch>.open_board(0, :task(Notify.new()), tasks.current_unit()) == at and other != at
  expect Hub<Batch>.read_board(0, at).is_empty()
}
