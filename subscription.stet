// The subscriber's end of a stream, which keeps count of its requests.
import ./buffers
import ./demand { End, Signal, Stream, unlimited }

// The end is held back in `ending` until the items that came with it have been returned.
type Stage = open | ending(End) | over

// Every method that returns a signal edits the subscription, so only one can run at a time.
pub unique type Subscription<S: Stream> {
  stream: S,
  stage: Stage = :open,
  // How many items have been requested and not yet received.
  pub readonly outstanding: Size = 0,
  // Holds the items of one pull, and is empty between calls.
  arrived: Deque<S.Item> = Deque(),
}

internal fn subscribe<S: Stream, R: Owned, E>(
  take stream: S,
  subscriber: fn(edit Subscription<S>) -> R fails E,
) -> R fails E {
  var subscription = Subscription { stream }
  subscriber(edit subscription)
}

// Allows `count` more items. Requests add up, as far as `unlimited`.
pub fn Subscription.request(edit self, count: Size) {
  @outstanding = min(@outstanding + count, unlimited)
}

// Whether completion or a failure has been returned, so that nothing more will be.
pub fn Subscription.is_over(self) -> Bool { @stage is :over }

// Returns the next signal, or none if there isn't one that may be returned right now.
pub fn Subscription.try_next(edit self) -> Signal<S.Item>? {
  @pull(1)
  if @arrived.is_empty() { @take_end() } else { :item(buffers.pop(edit @arrived)) }
}

// Asks the stream for up to `max_items` of the outstanding items.
fn Subscription.pull(edit self, max_items: Size) {
  if @stage is not :open { return }
  status = @stream.pull(min(max_items, @outstanding), edit @arrived)
  @outstanding -= @arrived.size
  if take status is :ended(end) { @stage = :ending(end) }
}

// Returns the stream's end, if it has come, and never returns it again.
fn Subscription.take_end<S: Stream, T>(edit self) -> Signal<T>? {
  if @stage is not :ending(_) { return none }
  if take replace(edit @stage, :over) is :ending(:failed(failure)) {
    :failed(failure)
  } else {
    :complete
  }
}
