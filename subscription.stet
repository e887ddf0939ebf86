// The subscriber's end of a stream, which keeps count of its requests.

pub module

import tasks { CancelReason, Notify }
import ./attention { SubscriberAttention, as_screen }
import ./budget { Budget }
import ./calls { Call, Caller, Reply }
import ./cargo { GraphCargo, call_graph }
import ./demand { BatchSize, Emit, Signal, Status, Stream, default_buffer, unlimited }
import ./faults { panic_at_missing_thread }
import ./hub { Hub }
import ./input { Input }
import ./janitor { Janitor }
import ./pacer { Pacer }
import ./reader { Reader }
import ./staff { Team }

// A subscriber that never has to wait still has to notice a cancel, and let the streams that are
// marked for its thread have their turn. Checking for that costs several times as much as an item.
const items_between_yields = 16

// A pull that spends more steps than this is followed by a yield, whatever it found.
const max_steps_without_yield = 64

// Every method that returns a signal edits the subscription, so only one can run at a time.
pub unique type Subscription<S: Stream> {
  input: Input<S>,
  reader: Reader<GraphCargo<S>, SubscriberAttention>,
  // How many items have been requested and not yet received.
  pub readonly outstanding: Size = 0,
  // Whether it has been canceled or has returned its end, so that it will return nothing more.
  pub readonly is_over: Bool = false,
  items_until_yield: Size = 0,
  // The most items that the next batch makes room for before they have come.
  batch_room: Size = 0,
  pacer: Pacer = Pacer.new(),
}
  claim every pub method {
    if old @is_over { @is_over }
  }

internal fn subscribe<S: Stream, R: Owned, E>(
  take stream: S,
  team: Team,
  subscriber: fn(edit Subscription<S>) -> R fails E,
) -> R fails E {
  var subscription = Subscription {
    input: Input.new(stream),
    reader: Reader<GraphCargo<S>, SubscriberAttention> {
      caller: Caller { key: Notify.new(), unit: tasks.current_unit() },
      attention: SubscriberAttention.new(),
    },
  }

  Janitor<GraphCargo<S>>.sign_in().attend(() => as_screen<GraphCargo<S>, R, E>(team, screen => {
    subscription.reader.caller.screen = screen
    result = subscriber(edit subscription) catch failure {
      subscription.cancel()
      fail failure
    }

    subscription.cancel()
    result
  }))
}

// Allows `count` more items. Requests add up, as far as `unlimited`.
pub fn Subscription.request(edit self, count: Size) {
  claim @outstanding == min(old @outstanding + count, unlimited)

  @outstanding = min(@outstanding + count, unlimited)
}

// Stops the stream's sources. No signal follows, not even an end.
pub fn Subscription.cancel(edit self) uses Hub {
  claim @is_over and @outstanding == old @outstanding

  @input.cancel((call, edit cargo) => link<S>(edit @reader, call, edit cargo))
  @is_over = true
}

// Waits for the next signal. Returns none, without waiting, if the subscription is over, or if no
// items are outstanding and the stream hasn't ended. Once the task is canceled or past its
// deadline, it fails in place of waiting, or within a few more items. No signal is lost by that.
pub inline fn Subscription.next(edit self) -> Signal<S.Item>? fails CancelReason uses tasks, Hub {
  claim @outstanding == old @outstanding - if succeeds { items_in(result) } else { 0 }
  claim if succeeds { ends_once(old @is_over, result, @is_over) }

  if not @is_over and @outstanding > 0 and @items_until_yield > 1 and @input.has_spare() {
    @items_until_yield -= 1
    @outstanding -= 1
    return :item(@input.take_spare())
  }

  var arrived: S.Item? = none
  @wait_for_items(1, item => receive(edit arrived, item))
  @signal(arrived)
}

// Like `next`, but returns up to `max_items` of the outstanding items that are ready, as one
// signal. That's several times faster for each item. More may be ready after a short batch.
pub fn Subscription.next_batch(
  edit self,
  max_items: BatchSize = default_buffer,
) -> Signal<List<S.Item>>? fails CancelReason uses tasks, Hub {
  claim @outstanding == old @outstanding - if succeeds { items_in_batch(result) } else { 0 }
  claim if succeeds { ends_once(old @is_over, result, @is_over) }

  var batch = List<S.Item>()
  room = min(min(max_items, @outstanding), @batch_room)
  @wait_for_items(max_items, item => {
    if batch.is_empty() { batch.reserve_exact(room) }
    batch.push(item)
  })

  if batch.is_empty() { return @take_end() }
  @batch_room = 2 * batch.size
  @count_received(batch.size)
  :item(batch)
}

// Like `next`, but never waits, and returns none if no signal is ready yet.
pub fn Subscription.try_next(edit self) -> Signal<S.Item>? uses Hub {
  claim @outstanding == old @outstanding - items_in(result)
  claim ends_once(old @is_over, result, @is_over)

  if @is_over { return none }
  @reader.attention.begin_read()
  var arrived: S.Item? = none
  _ = @pull(1, item => receive(edit arrived, item))
  @signal(arrived)
}

// Pulls until some items have arrived, or there's nothing to wait for.
inline fn Subscription.wait_for_items(edit self, max_items: BatchSize, emit: Emit<S.Item>) {
  claim @outstanding == old @outstanding and @is_over == old @is_over

  if @is_over { return }
  @reader.attention.begin_read()
  if max_items < @items_until_yield { @items_until_yield -= max_items } else { @yield() }
  loop {
    var has_items = false
    status = @pull(max_items, item => {
      has_items = true
      emit(item)
    })

    if @reader.attention.is_needed { _ = @reader.attend() }
    if has_items { return }
    if @outstanding == 0 or status is :ended(_) { return @yield() }

    // A pull never waits, so no wake since it began can be missed.
    if status is :waiting { _ = @reader.caller.key.wait(@reader.time_to_alarm()) }

    @yield()
  }
}

// Lets other tasks run if they're due, and fails if this one is canceled.
fn Subscription.yield(edit self) {
  @items_until_yield = items_between_yields
  _ = @reader.attend()
  if not @pacer.tick() {
    fail tasks.cancel_reason() else panic("the task was canceled")
  }
}

// Asks the stream for up to `max_items` of the outstanding items.
inline fn Subscription.pull(edit self, max_items: BatchSize, emit: Emit<S.Item>) -> Status {
  proved require not @is_over

  @reader.ring_alarms()
  var budget = Budget.new()
  status = @input.pull(
    min(max_items, @outstanding),
    edit budget,
    emit,
    (call, edit cargo) => link<S>(edit @reader, call, edit cargo),
  )

  if budget.spent > max_steps_without_yield { @items_until_yield = 0 }
  status
}

// The link that a subscriber gives its stream. Its wakes go through the hub, so that `try_next` and
// `cancel` use no other port.
inline fn link<S: Stream>(
  edit reader: Reader<GraphCargo<S>, SubscriberAttention>,
  take call: Call,
  edit cargo: S.Cargo?,
) -> Reply {
  reply = call_graph<S>(
    (sent, edit graph) => reader.answer(key => Hub<GraphCargo<S>>.wake(0, key), sent, edit graph),
    call,
    edit cargo,
  )

  if reply is :no_such_thread { panic_at_missing_thread() }
  reply
}

inline fn receive<T: Owned>(edit arrived: T?, take item: T) {
  if arrived is not none { panic("a pull of 1 passes on no more than one item") }
  arrived = item
}

inline fn Subscription.signal(edit self, take arrived: S.Item?) -> Signal<S.Item>? {
  item = take arrived else return @take_end()
  @count_received(1)
  :item(item)
}

inline fn Subscription.count_received(edit self, count: Size) {
  if count > @outstanding { panic("a pull passes on no more items than are wanted") }
  @outstanding -= count
}

// Returns the stream's end, if it has come, and never returns it again.
fn Subscription.take_end<S: Stream, T>(edit self) -> Signal<T>? {
  if @is_over or @input.end is none { return none }
  @is_over = true
  some(:failed(fault)) = @input.end else return :complete
  match fault.value {
    :failure(failure) => :failed(failure)
    :missing_thread => panic_at_missing_thread()
  }
}

// What proofs/subscribing.stet needs to see.
pub spec fn Subscription.stream(self) -> S { @input.stream }

spec fn items_in<T>(signal: Signal<T>?) -> Int {
  if signal is some(:item(_)) { 1 } else { 0 }
}

spec fn items_in_batch<T>(signal: Signal<List<T>>?) -> Int {
  if signal is some(:item(batch)) { batch.size } else { 0 }
}

// Nothing is returned once a subscription is over, and only returning an end makes it so.
spec fn ends_once<T>(was_over: Bool, signal: Signal<T>?, is_over: Bool) -> Bool {
  if was_over { signal is none } else { is_over == (signal is some(:complete | :failed(_))) }
}
