// What the two ends of a crossing share.
//
// A lane belongs to one thread, and has a worker there. A consumer opens it with a job, and the
// worker claims that and becomes the producer. Requests go one way and batches of items go the
// other. A side is woken only if it has found nothing to do. Whichever side is the last to finish
// with the lane releases it for another crossing, so neither can reach somebody else's.
import tasks { Notify, UnitId }
import ./attention { Screen }
import ./board { Listener }
import ./cargo { Cargo }
import ./demand { End }
import ./desk { Lease }
import ./faults { failed_with, interrupted }

// The lanes that a job opens are for the same screen.
internal data Job<C: Cargo> { cargo: C, screen: Screen }

// The keys that wake a lane's workers when it has a job, its producer when it has requests or news,
// and when it's abandoned. Every plain `serve` has a worker there, so `job` can wake many.
internal data Keys { job: Notify, wake: Notify, stop: Notify }

// What follows the items that were collected. With `ended`, the lane has been closed as well, and
// has to be released.
internal type Collection = more | ended(End) | interrupted

// What's left to do after closing a lane: to release it, or to wake the producer, which will.
internal type Closing = release | interrupt(Notify)

// How many items are requested and not delivered, and the consumer if it has to be woken.
internal data Delivery { owed: Size, to_wake: Listener? }

// What the worker is doing. It's `starved` when it has delivered all that was requested.
type Work = idle | posted | producing | starved

// Who is using a lane, or used it last.
internal data Tenancy {
  screen: Screen = Screen {},
  // The serial number of the lease that opened it.
  serial: Int = 0,
  // The unit of work that has to release it: the consumer's, until that leaves it to the
  // producer's.
  holder: UnitId? = none,
  producer: UnitId? = none,
}

internal type Lane<C: Cargo> {
  // The job until it's claimed, and after that a buffer that holds `ready` items or else spent
  // ones.
  pub readonly cargo: C? = none,
  pub readonly ready: Size = 0,
  owed: Size = 0,
  end: End? = none,
  work: Work = :idle,
  is_consumer_waiting: Bool = false,
  pub readonly wakeups: Int = 0,
  pub readonly consumer: Listener? = none,
  pub readonly keys: Keys,
  // This is boxed, since a larger lane is slower for two threads to pass back and forth.
  pub readonly tenancy: Box<Tenancy> = Box.of(Tenancy {}),
}
  // Neither side is left waiting for what's already here.
  claim if @is_consumer_waiting { @ready == 0 and @end is none }
  claim if @work is :starved { @owed == 0 }

  // An open lane has an end, or else a job or a producer that will give it one.
  claim if @consumer is not none { (@end is not none) == (@work is :idle) }

  // A closed lane keeps nothing for the next crossing to find.
  claim if @consumer is none {
    @ready == 0 and @end is none and @cargo is none and @work is not :posted
  }

  // A job isn't mistaken for items.
  claim if @work is :posted { @ready == 0 }

  // A waiting side is woken by the keys and the listener that it's waiting on.
  claim every pub method { identical(@keys, old @keys) }
  claim every pub method except [open] { @consumer is none or identical(@consumer, old @consumer) }

  // A lane changes hands only when it's abandoned, so a janitor closes none of another unit's.
  claim every pub method except [open] {
    @consumer is none or @tenancy.holder == old @tenancy.holder
  }

internal fn Lane.new() -> Lane<C> {
  Lane { keys: Keys { job: Notify.new(), wake: Notify.new(), stop: Notify.new() } }
}

internal fn Lane.is_open(self) -> Bool { @consumer is not none }

// Whether it has been closed, and its producer has yet to find that out.
internal fn Lane.is_abandoned(self) -> Bool { not @is_open() and @work is not :idle }

// Whether both sides have finished with it. The call that makes it so says to release it.
internal fn Lane.is_free(self) -> Bool { not @is_open() and @work is :idle }

internal spec fn Lane.is_starved(self) -> Bool { @work is :starved }

internal fn Lane.has_job(self) -> Bool { @work is :posted }

internal fn Lane.has_producer(self) -> Bool { @work is :producing | :starved }

// Whether `unit` is its consumer or its producer.
internal spec fn Lane.involves(self, unit: UnitId) -> Bool {
  (@is_open() and @tenancy.holder == unit) or (@has_producer() and @tenancy.producer == unit)
}

// Takes the job, and requests `count` items for a consumer that now waits. Returns whom to wake.
internal fn Lane.open(
  edit self,
  lease: Lease,
  consumer: Listener,
  screen: Screen,
  count: Size,
  edit job: C?,
) -> Notify {
  require @is_free()
  claim identical(@cargo, old job) and @work is :posted and identical(result, @keys.job)
  claim @owed == count and @is_consumer_waiting
  claim @consumer is some(own) and identical(own, consumer)
  claim @tenancy.holder == lease.unit and @tenancy.serial == lease.serial

  swap(edit @cargo, edit job)
  @owed = count
  @work = :posted
  @consumer = consumer
  @tenancy.screen = screen
  @tenancy.serial = lease.serial
  @tenancy.holder = lease.unit
  @is_consumer_waiting = true
  @keys.job
}

internal fn Lane.claim(edit self, producer: UnitId) -> C? {
  // A job is handed out once.
  claim if old @work is :posted {
    identical(result, old @cargo) and @work is :producing and @is_open()
  } else {
    result is none and identical(self, old self)
  }

  claim @owed == old @owed and @is_consumer_waiting == old @is_consumer_waiting

  if @work is not :posted { return none }
  @work = :producing
  @tenancy.producer = producer
  @cargo.take()
}

// Lets the producer deliver `count` more items. Returns whom to wake.
internal fn Lane.request(edit self, count: Size) -> Notify? {
  require @is_open()
  claim if old @work is :starved {
    result is some(key) and identical(key, @keys.wake)
  } else {
    result is none
  }

  claim identical(self, Lane { ..old self, owed: @owed, work: @work, wakeups: @wakeups })
  claim @owed == old @owed + count
  claim @work == if old @work is :starved { :producing } else { old @work }

  @owed += count
  if @work is not :starved { return none }
  @work = :producing
  @wakeups += 1
  @keys.wake
}

// Swaps `buffer` for the delivered items, if there are any, and the end comes with the last. Any
// items that were in `buffer` are spent, and go to the producer. But if nothing has been delivered,
// that may take long, so all the spent items are left in `buffer`.
internal inline fn Lane.collect(edit self, edit buffer: C?) -> Collection {
  require @is_open()
  claim @ready == 0 and @owed == old @owed and @work == old @work

  // A consumer that finds nothing is woken by the next delivery, and no other is.
  claim @is_consumer_waiting == (old @ready == 0)
  claim if old @end is some(end) {
    result is :ended(given) and identical(given, end) and @is_free()
  } else {
    result is :more and @is_open()
  }

  claim if @work is :posted { identical(@cargo, old @cargo) }

  @is_consumer_waiting = @ready == 0
  if @ready > 0 {
    swap(edit @cargo, edit buffer)
  } else if @work is not :posted and edit buffer is some(own) and edit @cargo is some(earlier) {
    own.absorb(edit earlier)
  }

  @ready = 0
  if @end is none { return :more }

  @consumer = none
  @cargo = none
  :ended(@end.take() else panic("it was just found to have ended"))
}

// Sets `leftovers` to whatever the lane held, so that it's dropped outside the lock.
internal fn Lane.close(edit self, edit leftovers: C?) -> Closing {
  require @is_open()
  claim not @is_open() and @is_free() == not (old self).has_producer()
  claim if @is_free() {
    result is :release
  } else {
    result is :interrupt(key) and identical(key, @keys.stop)
  }

  claim @tenancy.holder == if @is_free() { old @tenancy.holder } else { @tenancy.producer }

  leftovers = @cargo.take()
  @consumer = none
  @ready = 0
  @end = none
  if @work is :producing | :starved {
    @tenancy.holder = @tenancy.producer
    return :interrupt(@keys.stop)
  }

  @work = :idle
  :release
}

// Takes the `count` items in `batch`, which comes back with spent ones. Returns none if the lane
// has been closed, and the producer then has to release it.
internal inline fn Lane.deliver(
  edit self,
  count: Size,
  take end: End?,
  edit batch: C?,
) -> Delivery? {
  require @has_producer() and count <= @owed
  claim @is_open() == (old self).is_open() and (result is none) == @is_free()
  claim if result is some(delivery) {
    @ready == old @ready + count
      and @owed == old @owed - count
      and delivery.owed == @owed
      and identical(@end, old end)
  }

  // A waiting consumer is woken once there's news, and a producer with nothing owed will be.
  claim if result is some(delivery) {
    has_news = count > 0 or old end is not none
    is_woken = old @is_consumer_waiting and has_news
    identical(delivery.to_wake, if is_woken { @consumer } else { none })
      and @is_consumer_waiting == (old @is_consumer_waiting and not has_news)
      and (@work is :starved) == (@owed == 0 and old end is none)
  }

  if not @is_open() {
    @work = :idle
    return none
  }

  if count > 0 { store(edit @cargo, @ready, edit batch) }
  @ready += count
  @owed -= count
  has_news = count > 0 or end is not none
  if end is not none {
    @work = :idle
    @end = end
  } else if @owed == 0 {
    @work = :starved
  }

  if not (has_news and @is_consumer_waiting) { return Delivery { owed: @owed, to_wake: none } }
  @is_consumer_waiting = false
  @wakeups += 1
  Delivery { owed: @owed, to_wake: @consumer }
}

// Fails the lane in place of a producer that has gone, or will never come. Returns whom to wake.
internal fn Lane.interrupt(edit self) -> Listener? {
  require @has_job() or @has_producer()
  claim @work is :idle and @is_open() == (old self).is_open()
  claim if @is_open() {
    @end is some(:failed(_))
      and identical(result, if old @is_consumer_waiting { @consumer } else { none })
  }

  // The items that were delivered still come first.
  claim @ready == old @ready and ((old self).has_job() or identical(@cargo, old @cargo))

  if @has_job() { @cargo = none }
  @work = :idle
  if @consumer is none { return none }
  @end = failed_with(interrupted)
  if replace(edit @is_consumer_waiting, false) { @consumer } else { none }
}

// If the consumer has kept up, the buffers are swapped and no item is moved.
inline fn store<C: Cargo>(edit cargo: C?, ready: Size, edit batch: C?) {
  if ready > 0 and edit cargo is some(earlier) and edit batch is some(later) {
    earlier.absorb(edit later)
  } else {
    swap(edit cargo, edit batch)
  }
}
