// A crossing requests a buffer's worth of items, and then one for each that it has passed on. So
// its source can't get further ahead than that, and isn't left without requests.
part of proved

pub type AnyCrossing = Crossed<Arbitrary>

// `requested` is the total of what the crossing asked its lane for.
pub data Traffic { passed_on: Int, requested: Int, has_ended: Bool }

fn items_requested(call: Call) -> Int {
  if call is :hub(:open(_, count, _) | :request(_, count)) { count } else { 0 }
}

// The three ways to read a crossing. With `sift`, the reader chooses which items are spent.
pub type Reading = pull | sift | take_spare

pub fn read_crossing(
  edit crossing: AnyCrossing,
  reading: Reading,
  wanted: Size,
  edit budget: Budget,
  sift: Sift<Numbered>,
  link: Link<Parcel<Arbitrary>>,
) -> Traffic {
  spec room = (old crossing).unrequested()

  claim result.requested + crossing.unrequested() <= room + result.passed_on
  claim if crossing.expects_more() and not result.has_ended {
    result.requested + crossing.unrequested() == room + result.passed_on
  }

  // No read leaves it holding back half of the buffer or more.
  claim if crossing.expects_more() and (reading is not :take_spare or result.passed_on > 0) {
    crossing.unrequested() * 2 < crossing.buffer_size()
  }

  var passed_on = 0, requested = 0, status: Status = :ready
  match reading {
    :pull => status = crossing.pull(
      wanted,
      edit budget,
      _ => passed_on += 1,
      (call, edit cargo) => {
        requested += items_requested(call)
        link(call, edit cargo)
      },
    )
    :sift => status = crossing.sift(
      wanted,
      edit budget,
      item => {
        passed_on += 1
        sift(item)
      },
      (call, edit cargo) => {
        requested += items_requested(call)
        link(call, edit cargo)
      },
    )
    :take_spare => if crossing.has_spare() {
      _ = crossing.take_spare()
      passed_on = 1
    }
  }

  Traffic { passed_on, requested, has_ended: status is :ended(_) }
}
