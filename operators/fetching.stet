// Turns an app's Source into a stream.
import ../buffers
import ../cargo { Link, NoCargo }
import ../demand { Items, Source, Status, Stream }

// This is the only stream whose pull may wait. It's always put directly behind a crossing, so it
// waits in a task of its own, and everything that it fetched earlier has been delivered by then.
pub type Fetching<F: Source> { source: F, spare: Deque<F.Item> = Deque() }

pub fn Fetching.new(take source: F) -> Fetching<F> { Fetching { source } }

// Takes the items of one fetch. `wanted` is how many more of them have been requested.
pub unique type Outlet<T: Owned> { pub readonly wanted: Size, items: Deque<T> }

// Sends an item downstream, once `fetch` has returned.
pub fn Outlet.send(edit self, take item: T) {
  require @wanted > 0

  @items.push_back(item)
  @wanted -= 1
}

pub Fetching<F: Source> is Items, Stream {
  Item = F.Item
  Cargo = NoCargo

  fn pull(edit self, wanted: Size, edit out: Deque<F.Item>, _link: Link<NoCargo>) -> Status {
    if wanted == 0 { return :waiting }

    var outlet = Outlet { wanted, items: replace(edit @spare, Deque()) }
    status: Status = {
      if @source.fetch(edit outlet) is :complete { :ended(:complete) } else { :ready }
    } catch failure {
      :ended(:failed(failure))
    }

    @spare = take outlet.items
    count = @spare.size
    if count > wanted { panic("`Outlet.send` refuses an item that wasn't requested") }
    buffers.move_items(edit @spare, edit out, count)
    status
  }
}
