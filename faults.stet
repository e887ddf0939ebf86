// The ways in which a stream can end badly.
import ./demand { End, Failure }

// A `failure` reaches the subscriber as a signal. A `missing_thread` means that a crossing named a
// thread that its hub doesn't have. It travels as a failure does, and the subscriber panics when it
// arrives. A panic in the hub would end the program, and one in a producer would stop a thread that
// other screens use.
internal type Fault = failure(Failure) | missing_thread

// How a stream ends if its hub is stopped, or its thread stops serving it.
internal const interrupted = Failure {
  code: "interrupted",
  message: "the thread that ran this stream was stopped",
}

internal inline fn failed_with(take failure: Failure) -> End { :failed(Box.of(:failure(failure))) }

// The failure, if a retry or a fallback may try another stream after it. That's no use once a hub
// or a thread has stopped, and it would hide a missing thread.
internal fn Fault.recoverable(self) -> read Failure? {
  :failure(failure) = self else return none
  if failure.code == interrupted.code { none } else { failure }
}

internal fn panic_at_missing_thread() -> never {
  panic("a stream names a thread that its hub doesn't have")
}
