// Bounds the work of one pull through a whole graph, so that it can't multiply from one operator to
// the next.
//
// An operator spends a step on each item that it takes and doesn't pass on, and on each stream that
// it goes through. Once the budget is spent, it doesn't go round a loop again, and returns `ready`.
// It still makes its first request of each input, so one input can't starve another.

// This leaves room for a few operators to each do all of their `max_steps`.
const steps_per_pull = 4096

internal type Budget { pub readonly spent: Int = 0 }

internal fn Budget.new() -> Budget { Budget {} }

internal inline fn Budget.spend(edit self, steps: Size) { @spent += steps }

internal inline fn Budget.is_spent(self) -> Bool { @spent >= steps_per_pull }
