// What passes between threads.
//
// One hub carries the traffic of every crossing in a graph, and those have different types of item.
// So each stream names a cargo type, which is a variant of everything that can cross inside it.

pub trait Cargo: Owned {
  // Moves the items of `later` behind this one's. Both are batches from the same lane.
  absorb(edit self, edit later: Self) uses nothing
}
