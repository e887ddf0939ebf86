import tasks
import ./demand { BatchSize, Failure, Stream, Subscription, unlimited }
import ./hub { Hub }

pub const broken = Failure { code: "broken" }

// What a subscriber saw. `failure` is none if the stream completed.
pub data Received<T> { items: List<T>, failure: Failure? = none }

// Reads a subscription to its end, requesting `page` items at a time.
pub fn read_all<S: Stream>(
  edit subscription: Subscription<S>,
  page: BatchSize = unlimited,
) -> Received<S.Item> {
  var items = List<S.Item>()
  loop {
    subscription.request(page)
    before = items.size
    while take subscription.next() is some(signal) {
      match take signal {
        :item(item) => items.push(item)
        :complete => return Received { items }
        :failed(failure) => return Received { items, failure }
      }
    }

    expect items.size - before == page
  }
}

// Runs a stream on three threads, and expects it to leave no lane open.
pub fn collect<S: Copy + Stream of Copy>(
  stream: S,
  page: BatchSize = unlimited,
) -> Received<S.Item> {
  with Hub = stream.hub(threads: 3) {
    stream.run((edit subscription) => {
      received = read_all(edit subscription, page)
      expect subscription.next() is none
      _ = tasks.sleep(1s)
      expect stream.stats().open_lanes == 0
      received
    })
  }
}

pub fn numbers(start: Int, end: Int) -> List<Int> { List.filled_by(end - start, i => start + i) }
