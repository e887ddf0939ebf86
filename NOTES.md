# Notes

## Rules that must always hold
These are written as a subscriber would say them. README.md's limits say where the package falls short of one.

1. I never receive more items than I requested, or two signals at once, and nothing follows completion or an error.
2. Items, errors and completion come out in order, no item is lost on the way, and I get none twice.
3. Once a switch accepts a newer source, it passes on nothing more from the old one.
4. A fast source can't flood me: it's never asked to get further ahead than the fixed buffers between us.
5. If I've requested an item that a source has produced, I get it. Nothing stays asleep with work to do, and I never wait on a thread that has stopped serving.
6. However a screen ends, all of its sources are released, each just once, and no other screen's items or end change.
7. No screen's sources are run by another screen's calls.
8. A timeout never comes until its stream has been asked for an item and has given none for the whole limit. Being slow to ask never causes one.
9. A retry or a fallback has at most one stream open at a time, and passes on nothing more from one that it has given up.
10. `stream.retry` starts every attempt from the stream as I gave it, and gives me the items of one attempt at most. A retry runs a stream that doesn't fail just once, with the items and the end that it would give alone, though a switch before the retry may skip different items.

## Other rules that a user would notice
### Requests and reads
- Nothing starts until the subscriber first reads. From then on, each crossing fills its buffer whether or not anything has been requested.
- Requests add up, as far as `unlimited`. A request of 0 does nothing.
- Completion and failures need no request, and nor does a retry or a fallback to go on to its next stream. But an end comes only after the items before it have been requested and read, and a filter needs an outstanding request to get past items that it drops.
- The operators on the subscriber's side of the last crossing run only while it's reading, so that's when a switch there accepts a newer source.
- A crossing or a source that's marked for the subscriber's own thread runs when the subscriber waits, or every so often inside `next` and `next_batch`. `try_next` never gives it a turn.
- A read that reaches the bound on its work stops there, and the next one goes on. So `try_next`, or a `next` with nothing requested, may return none although a signal could be found. A switch may then expand an item that has newer ones behind it, and a `concat_map` may start those ahead a read later.

### Sources and crossings
- A source's items leave when its `fetch` returns. A cancel interrupts the waits inside `fetch`, and the source is then dropped. It hears of that on its own thread, so it may still be leaving `fetch` when a retry or a fallback begins its next stream.
- A crossing sends its items in batches of up to half its buffer, and notices a cancel between batches. So give a small buffer to one whose `map` is slow.
- When a map or a filter reads a crossing, the items that it has finished with may be dropped a batch or two later, on the thread that sent them. None is kept once a read finds the crossing empty, or it has ended or been canceled.

### Operators
- A failure waits behind its own stream's items, and not behind those of a merge's or a switch's other inputs. A merge fails as soon as it reaches one, and cancels the other inputs. A merge of no streams completes.
- A zip ends as its shorter side does, and drops the other side's unpaired items and any failure behind them. If it finds both ends together, a failure wins over a completion.
- In `concat_map`, the outer stream's failure comes after the expansions of all the items before it, and an expansion that was started early keeps its failure until its turn.
- Of the outer items that a switch finds ready together, up to about a thousand in one read, it expands only the last. It keeps reading its outer stream even when nothing is requested. That stream's failure ends the switch at once, and a replaced source's failure is dropped.
- A retry's pause begins at the read that finds the failure, and the next attempt is made by the first read after it. On a stopped hub, every pause ends with "interrupted", even one of 0.
- A timeout comes only in a read that asks its stream for an item. A crossing, a switch and a `concat_map` ask for items before the subscriber does, so they start the clock of a timeout above them.
- Time inside a read counts toward a timeout, whatever the read spends it on. That includes a slow `map`, and another screen's use of the thread while this one waits.

### Serving and stopping
- A `run` counts as going from when it's called on thread 0 until its subscriber ends or is stopped. `run` waits for every other `run`, and not for plain `subscribe` calls.
- A crossing stays with the call that began to run it, even if that's a plain `serve` and its screen's own call comes later. If that call ends in any way, or the hub is stopped, the crossing fails with "interrupted".
- A thread that has stopped serving can be served again, and the crossings that start after that run as usual.
- A missing thread that's named behind another crossing panics the subscriber where a failure would have come, and no retry or fallback stops that. A `run` or a `serve` that names one panics itself.
- A panic in a source or an operator's function ends the task's unit of work, which is the whole program unless the app has started a smaller one. Sending more than `outlet.wanted` is such a panic, in the source.
- A stopped subscriber's stream is canceled by another call of `serve`, `subscribe` or `run` on its hub, as soon as that has a turn. If there's none, it's done by the next such call, or by `stats`.
- `subscribe` has a task that waits beside the subscriber. So `tasks.within` around it says `:cut_short` whenever the deadline passes, even if the subscriber wasn't waiting.
