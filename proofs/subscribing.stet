// A subscriber receives exactly the items that its stream passes on, and only those it requested.
//
// Subscription also checks that as it runs, and `never panics` shows that those checks can't fail.
// A stream that names a missing thread is meant to panic there.
part of proved

pub type AnySubscription = Subscription<Arbitrary>

spec fn passed_on(subscription: AnySubscription) -> Int { subscription.stream().passed_on }

// Whether the signal holds just what the stream passed on, between those two counts.
spec fn holds_all(signal: Signal<Numbered>?, before: Int, after: Int) -> Bool {
  if signal is some(:item(item)) {
    item.number == before and after == before + 1
  } else {
    after == before
  }
}

pub fn read_next(edit subscription: AnySubscription) -> Signal<Numbered>? {
  spec before = passed_on(old subscription)

  claim never panics except [panic_at_missing_thread, Arbitrary.next_item, Subscription.yield]
  claim passed_on(subscription) <= before + (old subscription).outstanding
  claim if succeeds {
    holds_all(result, before, passed_on(subscription))
  } else {
    passed_on(subscription) == before
  }

  // It gives up only if there's nothing to wait for.
  claim if succeeds and result is none {
    (old subscription).is_over or (old subscription).outstanding == 0
  }

  subscription.next()
}

pub fn try_read_next(edit subscription: AnySubscription) -> Signal<Numbered>? {
  spec before = passed_on(old subscription)

  claim never panics except [panic_at_missing_thread, Arbitrary.next_item]
  claim passed_on(subscription) <= before + (old subscription).outstanding
  claim holds_all(result, before, passed_on(subscription))

  subscription.try_next()
}

pub fn read_batch(
  edit subscription: AnySubscription,
  max_items: BatchSize,
) -> Signal<List<Numbered>>? {
  spec before = passed_on(old subscription)

  claim never panics except [panic_at_missing_thread, Arbitrary.next_item, Subscription.yield]
  claim passed_on(subscription) <= before + min((old subscription).outstanding, max_items)
  claim passed_on(subscription)
    == before + if succeeds and result is some(:item(batch)) { batch.size } else { 0 }
  claim if succeeds and result is some(:item(batch)) {
    every i in 0..batch.size { batch[i].number == before + i }
  }

  subscription.next_batch(max_items)
}
