// Turns an app's Source into a stream.
import ../budget { Budget }
import ../cargo { Link, NoCargo }
import ../demand { Emit, Items, Source, Status, Stream }
import ../faults { failed_with }

// If its source waits, this can only be read by `fill`, and so only directly behind a crossing.
// There it waits in a task of its own, and everything that it fetched earlier has been delivered by
// then.
pub type Fetching<F: Source> { source: F }

pub fn Fetching.new(take source: F) -> Fetching<F> { Fetching { source } }

// Takes the items of one fetch. `wanted` is how many more of them have been requested.
pub unique type Outlet<T: Owned> { pub readonly wanted: Size, items: List<T> }

// Sends an item downstream, once `fetch` has returned.
pub fn Outlet.send(edit self, take item: T) {
  require @wanted > 0

  @items.push(item)
  @wanted -= 1
}

pub Fetching<F: Source> is Items, Stream {
  Item = F.Item
  Cargo = NoCargo

  fn fill(
    edit self,
    wanted: Size,
    edit _budget: Budget,
    edit batch: List<F.Item>,
    _link: Link<NoCargo>,
  ) -> Status {
    @fetch(wanted, edit batch)
  }

  fn pull(
    edit self,
    wanted: Size,
    edit _budget: Budget,
    emit: Emit<F.Item>,
    _link: Link<NoCargo>,
  ) -> Status {
    var batch = List<F.Item>()
    status = @fetch(wanted, edit batch)
    for item in take batch { emit(item) }
    status
  }
}

// The source writes straight into the batch that will cross.
inline fn Fetching.fetch(edit self, wanted: Size, edit batch: List<F.Item>) -> Status {
  if wanted == 0 { return :waiting }

  var outlet = Outlet { wanted, items: batch.take() }
  status: Status = {
    if @source.fetch(edit outlet) is :complete { :ended(:complete) } else { :ready }
  } catch failure {
    :ended(failed_with(failure))
  }

  batch = take outlet.items
  status
}
