// Streams that send only as many items as their subscriber has requested.

pub module

import ./operators/values
import ./subscription

// Why a stream failed. All streams share this type, so that sources from different teams can be
// joined. `code` is for programs to match on, and `message` is for people.
pub data Failure { code: Text, message: Text = "" }

Failure is Shown {
  fn text(self) -> Text {
    if @message.is_empty() { @code } else { "{@code}: {@message}" }
  }
}

// How a stream ended.
internal type End = complete | failed(Failure)

// What a pull found, besides the items that it added.
//
// - `ready`: another pull may find more at once.
// - `waiting`: the same pull would find nothing more until the caller is woken.
// - `ended`: the items that were just added are the last.
internal type Status = ready | waiting | ended(End)

// Names the type of a stream's items.
pub trait Items: Owned { type Item: Owned }

// A description of where items come from. Nothing runs until it has a subscriber.
pub trait Stream: Items {
  // Requests `wanted` items, and adds those that are ready to the back of `out`. A pull of 0 asks
  // only whether the stream has ended. A stream that has ended is never pulled again.
  internal concurrent pull(edit self, wanted: Size, edit out: Deque<Self.Item>) -> Status
}

// The types of streams, for naming what a function returns.
pub type Range = values.Range
pub type Listed<T: Owned> = values.Listed<T>

// The numbers from `start` up to but not including `end`.
pub fn range(start: Int, end: Int) -> Range { values.Range.new(start, end) }

// The items of a list, followed by `failure` if there is one, and otherwise by completion.
pub fn from_list<T: Owned>(take items: List<T>, take failure: Failure? = none) -> Listed<T> {
  values.Listed.new(items, failure)
}

// What a subscriber receives. A stream gives any number of items, and then at most one of the
// other two.
pub type Signal<T> = item(T) | complete | failed(Failure)

pub type Subscription<S: Stream> = subscription.Subscription<S>

// Request this many to receive everything.
pub const unlimited: Size = 1 << 56

// Calls `subscriber` with a subscription that has requested nothing yet, and returns its result.
pub fn Stream.subscribe<R: Owned, E>(
  take self,
  subscriber: fn(edit Subscription<Self>) -> R fails E,
) -> R fails E {
  subscription.subscribe(self, subscriber)
}
