// A lane gives its consumer the items that were delivered, in order, with none lost or repeated.
part of proved

// The cargo of a graph with two branches, one of which crosses twice. So a lane's items may be
// inside each kind of wrapping.
pub type AnyCargo = Either<Parcel<Arbitrary>, Parcel<Crossed<Arbitrary>>>

spec fn items_in(cargo: AnyCargo?) -> [Numbered] {
  match cargo {
    some(:left(:items(items)) | :right(:items(items)) | :right(:upstream(:items(items)))) => items
    else => []
  }
}

// Items that are in a lane with none ready are spent ones, on their way back.
spec fn uncollected(lane: Lane<AnyCargo>) -> [Numbered] {
  if lane.ready > 0 { items_in(lane.cargo) } else { [] }
}

spec fn is_counted(lane: Lane<AnyCargo>) -> Bool { uncollected(lane).size == lane.ready }

pub fn deliver(edit lane: Lane<AnyCargo>, count: Size, take end: End?, edit batch: AnyCargo?) {
  proved require is_counted(lane) and items_in(batch).size == count
  claim is_counted(lane)
  claim if lane.is_open() {
    uncollected(lane) == uncollected(old lane) + items_in(old batch)
  }

  _ = lane.deliver(count, end, edit batch)
}

// A crossing keeps as many of the buffer's items as were ready.
pub fn collect(edit lane: Lane<AnyCargo>, edit buffer: AnyCargo?) {
  proved require is_counted(lane)
  claim is_counted(lane) and uncollected(lane).is_empty()
  claim items_in(buffer)[..(old lane).ready] == uncollected(old lane)

  _ = lane.collect(edit buffer)
}
