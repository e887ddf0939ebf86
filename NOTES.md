# Notes

## Open questions about the spec
- Should `subscribe` be told its thread? A package can't find that out, so inside `tasks.isolated` a timeout can't tell whether a source shares it. The same goes for a source behind a second crossing. There I leave out the time for which the screen's thread was busy. So a screen that polls and never waits isn't timed out, even by a source on another thread, and a busy spell of less than about a sixteenth of the limit can be missed, against rule 10. Leaving out all the time between reads would keep rule 10 exactly, but then no such screen that polls would ever time out.

## Rules that must always hold
1. I never receive more items than I requested.
2. I never receive two signals at once.
3. Nothing follows completion or an error.
4. Once a switch accepts a newer source, it passes on nothing more from the old one.
5. Items, errors and completion come out in order, no item is lost on the way, and I get none twice.
6. A fast source can't flood me: it's never asked to get further ahead than the fixed buffers between us.
7. If I've requested an item that a source has produced, I get it. Nothing stays asleep with work to do.
8. However a screen ends, all of its sources are released, each just once, and no other screen's items or end change.
9. I never wait on a thread that has stopped serving.
10. A timeout never comes until its stream has been asked for an item and has given none for the whole limit. Being slow to ask never causes one.
11. A retry or a fallback has at most one stream open at a time, and passes on nothing more from one that it has given up.
12. Every attempt of `stream.retry` starts from the stream as I gave it, whatever earlier attempts did.
13. A stream that doesn't fail is run just once by a retry, and gives the same items and end as it would without it. But a switch before the retry may skip different items than it would alone.
14. `stream.retry` gives me the items of one attempt at most.
15. No screen's sources are run by another screen's calls.

## Other rules that a user would notice
- Nothing starts until the subscriber first reads. From then on, each crossing fills its buffer whether or not anything has been requested.
- Completion and failures need no request, but come only after the items before them have been requested and read. A filter needs an outstanding request to get past items that it drops.
- Requests add up, as far as `unlimited`. A request of 0 does nothing.
- The operators on the subscriber's side of the last crossing run only while it's reading, so that's when a switch there accepts a newer source.
- A crossing or a source that's marked for the subscriber's own thread runs when the subscriber waits, or every so often inside `next` and `next_batch`. `try_next` never gives it a turn.
- A read that reaches the bound on its work stops there, and the next one goes on. So `try_next`, or a `next` with nothing requested, may return none although a signal could be found. A switch may then expand an item that has newer ones behind it, and a `concat_map` may start those ahead a read later.
- A crossing sends its items in batches of up to half its buffer, and notices a cancel between batches. So give a small buffer to one whose `map` is slow.
- When a map or a filter reads a crossing, the items that it has finished with may be dropped a batch or two later, on the thread that sent them. None is kept once a read finds the crossing empty, or it has ended or been canceled.
- A source's items leave when its `fetch` returns. A cancel interrupts the waits inside `fetch`, and the source is then dropped.
- A failure waits behind its own stream's items, and not behind those of a merge's or a switch's other inputs.
- A merge fails as soon as it reaches a failure in any input, and cancels the others. A merge of no streams completes.
- A zip ends as its shorter side does, and drops the other side's unpaired items and any failure behind them. If it finds both ends together, a failure wins over a completion.
- In `concat_map`, the outer stream's failure comes after the expansions of all the items before it, and an expansion that was started early keeps its failure until its turn.
- Of the outer items that a switch finds ready together, up to about a thousand in one read, it expands only the last. It keeps reading its outer stream even when nothing is requested. That stream's failure ends the switch at once, and a replaced source's failure is dropped.
- A retry and a fallback need no request to go on to their next stream. A pause begins at the read that finds the failure, and the next attempt is made by the first read after it.
- A stream that's given up is canceled before the next is made. Its source hears of that on its own thread, so it may still be leaving `fetch` when the next one begins.
- Any failure with the code "interrupted" is passed on, without a call of the retry's test or the fallback's function. On a stopped hub, every pause ends with it, even one of 0.
- A timeout comes only in a read that asks its stream for an item. A crossing, a switch and a `concat_map` ask for items before the subscriber does, so they start the clock of a timeout above them.
- Time inside a read counts toward a timeout, whatever the read spends it on. That includes a slow `map`, and another screen's use of the thread while this one waits.
- A `run` counts as going from when it's called on thread 0 until its subscriber ends, and one that begins after the last has ended finds the hub stopped. `run` doesn't wait for plain `subscribe` calls. It does wait for every other `run`, so a subscriber opens a screen of its own with `subscribe`, beside a `serve`.
- A crossing stays with the call that began to run it, even if that's a plain `serve` and its screen's own call comes later.
- If a call of `serve` or `run` ends in any way, or the hub is stopped, the crossings that it was running fail with the code "interrupted". A stopped hub can't be started again.
- A crossing that hasn't begun to run fails at once with "interrupted" if a call that may run it has been made and none is still going, or if its thread has served and no call is serving it now. Once such a call is going again, those that start after that run as usual. Otherwise it waits for one.
- Naming a thread that the hub doesn't have is a panic in the subscriber, or in the `run` or `serve` that names it. Behind another crossing, the panic comes where a failure would, and no retry or fallback stops it. Sending more than `outlet.wanted` is a panic in the source.
- A panic in a source or an operator's function ends the task's unit of work, which is the whole program unless the app has started a smaller one.
- A stopped subscriber's stream is canceled by another call of `serve`, `subscribe` or `run` on its hub, as soon as that has a turn. If there's none, it's done by the next such call, or by `stats`. A stopped `run` counts as one whose subscriber has ended.
- `subscribe` has a task that waits beside the subscriber. So `tasks.within` around it says `:cut_short` whenever the deadline passes, even if the subscriber wasn't waiting.
- Sources and items move between threads, so the compiler refuses one that has a `cleanup` or holds a `net.Conn`. A source can keep a `net.MovableConn`, but then can't be copied, so it needs `serve` and `subscribe` in place of `run`.
