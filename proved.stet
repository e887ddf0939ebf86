// The laws that are about what a stream passes to its closure, which no claim on `pull` can name.
// Each is a function that calls the real code and watches. Nothing runs them, and the package's
// users can't import them.
//
// An operator's laws are proved over Arbitrary inputs, which may do anything but pass on more than
// was wanted. Since each operator keeps that rule in turn, it can be the input of any other.
//
// A law says nothing about a call that panics. So operators count what's `missing` in an Int, since
// the guard on a Size would meet the law by ending the program.
part proofs/arbitrary
part proofs/attempts
part proofs/budget
part proofs/crossing
part proofs/lanes
part proofs/recovery
part proofs/requests
part proofs/subscribing
part proofs/switching
part proofs/timeouts
part proofs/zipping

import ./attention { Look }
import ./budget { Budget }
import ./calls { Call, ask_hub }
import ./cargo { Either, Link, NoCargo }
import ./demand {
  BatchSize, Concatenated, Crossed, Emit, End, Failure, Fetching, Filtered, Items, Listed, Mapped,
  Merged, OneOf, Outlet, Progress, Range, Sift, Signal, Source, Status, Stream, Subscription, Rerun,
  Retried, Switched, Timed, WithFallback, Zipped,
}
import ./faults { panic_at_missing_thread }
import ./input { Input }
import ./lane { Lane }
import ./layout { Address }
import ./operators/crossing { Parcel }
import ./timers { Timing }
