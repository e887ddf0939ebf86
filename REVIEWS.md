# Reviews

## 2027-01-09, at 62cdafe

### What was tried
- The README's download and gallery, in a separate app that adds the package, on real threads.
- About 180,000 generated runs against plain lists. The graphs had a merge, a timeout, a short retry and a fallback inside a `concat_map` or a switch, and those inside a second retry, a zip, a merge and a crossing. None lost or reordered an item, hung, or left a lane open.
- Negative pauses, pauses of `forever`, a first pause above the longest, `unlimited` buffers and `ahead`, an empty merge, and a range that ends at the largest Int. All were right.
- 100,000 downloads at once in a merge and in a `concat_map`, a merge of a million ranges, a million switches and 10,000 screens by `subscribe`. Each took about 2 s or less.
- The same graph at several speeds of screen, with and without a retry, and by `run` and by `subscribe`. That found the bugs below.

### Bugs, worst first

#### 1. A screen that's slow to ask makes a healthy stream time out
Rule 10 in NOTES.md says "Being slow to ask never causes one."

**Input.** `lookup` is a source on thread 1 that sends 7 after 100 ms. `download(n)` is one that sends n after 300 ms. The screen calls `request(1)` and `next()`, rests, and repeats.
```stet
lookup.concat_map(download).timeout(1s).merge(range(1, 2))
```
**Right answer.** 1, 7 and completion, however long the rest is. The stream needs 400 ms of its 1 s.

**What it did,** in simulation and on real threads:

| Rest | The screen got |
|-|-|
| 0, 500 ms or 2 s | 1, 7, completion |
| 900 ms | 1, and "timeout" at 1,000 ms |

It also happens when no source ever waits. With the same screen, `range(0, 2001).on_thread(1).filter(is_2000).timeout(100ms).merge(range(-10, 0))` gives 2000 and completes with rests of 0 or 16 ms. With rests of 30 or 90 ms it fails with "timeout", and 2000 never comes.

The README's own limit is wrong in the same way. It says that a screen whose reads are always more than the limit apart never times out a stream that keeps dropping items. Take `range(0, Int.max_value()).filter(keeps_nothing).timeout(100ms)`, request 1, and call `try_next` at 0, 150 and 270 ms. The third call should return none, and it returned "timeout".

NOTES.md's line on late reads allows all of these answers, so it disagrees with rule 10. The last ticket says to keep what a late read does, but it was answering a question that gave the rule as "rule 10 wins".

#### 2. Many screens that call `run` on one hub take minutes and gigabytes
**Input.** A hub of 4 threads. Each screen reads all of `range(0, 1000).concat_map(download, ahead: 2)`, where a download is a source on thread 1, 2 or 3, with a buffer of 1, that sleeps for 0 s and sends one number. The screens are started as the README allows, by `cores.each(4, thread => tasks.each_index(screens, _ => gallery.run(thread, …)))`.

**Right answer.** About the time and memory that the same screens take by `serve` and `subscribe`. The README offers both ways, and gives no limit for `run`.

**What it did,** in an optimized build on four cores. Every screen's count of items was right.

| Screens | By `run` | By `serve` and `subscribe` |
|-:|-|-|
| 100 | 0.6 s, 80 MB | 0.1 s, 13 MB |
| 300 | 8 s, 610 MB | 0.1 s, 13 MB |
| 500 | 27 s, 1.6 GB | 0.5 s, 13 MB |
| 1,000 | 217 s, 6.5 GB | 0.9 s, 14 MB |

#### 3. A retry changes the items of a stream that doesn't fail
**Input.** `range(0, 20000).filter(is_multiple_of_32).switch_map(just_that_number)`, read to its end, alone and then with `.retry(1, 0s, 0s)`. It has no crossing and no clock.

**Right answer.** The same items both times, by rule 13 in NOTES.md and the last ticket's "Must hold".

**What it did.** Alone it gave 4320, 8672, 12800, 16896 and 19968. With the retry it gave 4096, 8192, 12544, 16896 and 19968.

The harm is slight, since either list is one that a switch may give, and the last item is the same. Of the divisors from 2 to 39, only 32 showed it.

### Known gaps that could hurt a user, for the owner to decide
Each is named in README.md or NOTES.md, and each was tried.
- **The short retry can repeat an item forever.** A source sends its one item and then stalls before it completes. With `.timeout(100ms).retry(1, 10ms, 1s)`, the screen got that item again every 110 ms, for as long as it read. The README's download has this shape, so one such picture would fill a gallery and hold up all the rest. This is the open question in NOTES.md.
- **One screen's cancel can still cut off another.** Screens A and B call `run` in the same order on both threads, but B's call on thread 1 comes 5 ms after its call on thread 0. A is canceled at 50 ms. B got 4 of its 30 items, and then "interrupted". NOTES.md allows it ("any other takes them"), but rule 8 doesn't, and the README asks only for the same order.
- **A source's own failure with the code "interrupted" skips both retry and fallback.** That's a natural code for a dropped connection. With 3 retries and a fallback, the screen got the failure at once.
- **A second `run` after the first has ended gets "interrupted" and no items,** since the hub has stopped for good.

## 2027-01-09, at 1cef5be
A second review of the same code, which looked where the one above didn't. Everything here ran in optimized builds on real threads.

### What was tried
- Screens that each have their own provider of a port, or their own unit of work and limits, with bad screens among good ones. That found bugs 1 to 3.
- Sources on the screen's own thread, under a screen that takes time to draw. That found bug 4.
- Items that are optionals, empty records, 160 KB arrays, `Frozen` texts or streams themselves, and hubs of 1 to 256 threads. All were right.
- A source that keeps a real socket, behind a timeout, a retry and two crossings, in a separate app. Each connection was closed at its timeout, or when its screen left or panicked.
- Five million texts through a screen and a serving thread that each had a memory limit, 100 screens in a row that passed theirs, and 300,000 subscriptions in a row. Nothing leaked or was garbled.
- About 400 runs of four screens, each with 3,000 switches over nested crossings, read by a random mix of `next`, `try_next` and `next_batch` under short deadlines. Half used `run`, and half two calls of `serve` on each thread. None hung, failed, or lost or reordered an item.

### Bugs, worst first

#### 1. A screen gets items that were fetched with another screen's account
**Input.** The README says that a source may use ports, and that several screens can call `run` on one hub. `Account` is the app's own port, with one operation that returns the user's name. `download(n)` is a source on thread 1, with a buffer of 1, that sends `"{Account.name()}-{n}"` and completes. Each screen requests everything. The calls are in the same order on both threads, and none is delayed or canceled.
```stet
gallery = range(0, 4).concat_map(download, ahead: 2)
with Hub = gallery.hub(2) {
  cores.each(2, thread => tasks.each_index(screens, i => {
    with Account = Named { who: "u{i}" } { gallery.run(thread, show) }
  }))
}
```
**Right answer.** Screen u64 gets u64-0 to u64-3, and likewise for the others. Each has its own account around all of its calls, and one user mustn't see another's data.

**What it did.** With 65 screens, u64 got u15-0, u15-1, u15-2 and u15-3, and completed with no failure or warning.

| Screens | Screens that got another's items |
|-:|-|
| 2, 10 or 64 | None, in 500 runs each |
| 65 | 1, in each of 500 runs |
| 100 | 36, in each of 10 runs |
| 1,000 | 936, in each of 10 runs |

Two screens, Ann's and Bob's, are enough in each of these cases:
- Each subscriber opens a second screen with `subscribe`, as NOTES.md says to. In 200 runs, Bob's got only Ann's items 110 times and only his own 79 times. The rest were mixed, such as bob-0, bob-1, ann-2, bob-3.
- Bob's call on thread 1 comes 5 ms late. He got Ann's items in all 200 runs.
- The calls are in the opposite order on thread 1, which the README allows when neither is canceled. Each got the other's items in all 200 runs.

NOTES.md lets another call take a crossing ("any other takes them"), but nothing says that the source then uses that call's providers.

The first review's gap, in which one screen's cancel cuts off another, needs no late call either. With 64 screens started in the same order, one was canceled at 50 ms. In 2 of 64 runs, another got 3 or 4 of its 30 items, and then "interrupted".

#### 2. When many screens panic, healthy screens are stopped too
**Input.** A source on thread 1 sends 1, 2 and 3, a second apart. Thread 1 calls `serve`. On thread 0, each screen calls `subscribe` inside its own `tasks.isolated`, with a limit on its total CPU time. The healthy screens only count their items, and the bad ones panic at their first.

**Right answer.** Every healthy screen gets its three items, by rule 8: "However a screen ends, … no other screen's items or end change."

**What it did.** Some healthy screens were stopped with "the work used up its CPU time".

| Healthy | Bad | Each one's limit | Healthy screens stopped, in five runs |
|-:|-:|-:|-|
| 1,000 | 1,000 | 100 ms | 0, 1, 0, 0, 1 |
| 2,500 | 2,500 | 100 ms | 7, 1, 8, 7, 8 |
| 5,000 | 5,000 | 1 s | 1, 0, 0, 2, 1 |
| 10,000 | 200 | 50 ms | 3, 1, 2, 3, 2 |

When the bad screens return in place of panicking, none is stopped, even with 5,000 of each and a limit of 20 ms.

With no limits, it costs time. Screens that each read for 1 s and then panic took 1.3 s in all for 4,000, 9 s for 10,000 and 84 s for 30,000. When they return, 30,000 take 3.5 s.

#### 3. One isolated screen that names a missing thread ends the whole program
**Input.** A hub of 2 threads, with `serve` on thread 1. Two screens on thread 0 each call `subscribe` inside their own `tasks.isolated`, and catch its `StopReport`. One reads a source on thread 1 that sends 7 after 100 ms. The other reads the same source marked for thread 2.

**Right answer.** The second screen is stopped, and the first gets 7 and completes. NOTES.md calls this mistake a panic, and the README says that if a panic stops a subscriber, "as in `tasks.isolated`, its stream is canceled as if it had returned". Rule 8 says the same. A panic in the subscriber's own code does stop only that screen.

**What it did.** The process exited with 101 and "a stream names a thread that its hub doesn't have". The `catch` never ran, and the healthy screen got nothing.

#### 4. A screen that takes time to draw times out a source on its own thread
This breaks rule 10, as the first review's bug 1 does, but its stream is just one source that never waits.

**Input.** `download(n)` is a source on thread 0, with a buffer of 1, that sends n at once and completes. The screen requests everything, reads by `next_batch`, and computes for 150 ms after each batch.
```stet
fn picture(n: Int) -> Timed<Fetched<Download>> { download(n).timeout(100ms) }

range(0, 5).concat_map(picture)
```
**Right answer.** 0 to 4 and completion, since no download takes any time. That's what it gives with the source on thread 1, even if the screen computes for 500 ms.

**What it did.** It gave 0 and then "timeout". With 50 ms of drawing it was right. A download of 10 ms timed out with 95 ms of drawing. By `next`, `picture(7).merge(range(1, 2))` gave 1 and then "timeout" with 150 ms of drawing.

### Known gaps that could hurt a user, for the owner to decide
Each follows from a line in README.md or NOTES.md, and each was tried.
- **A subscription that's read inside another hub of the same type takes that hub's items.** "Streams of one type share the nearest hub", even one that's already running. The subscriber of `range(0, 6).on_thread(0, 2)` reads one item, and then makes a hub for `range(100, 106).on_thread(0, 2)` and runs it. The inner subscriber reads two items, sleeps for 10 ms, and reads the outer subscription. That gave 1, 102 and 103, and then waited until its deadline. The inner one went on with 104, and completed without 102 and 103.
- **A crossing after a switch shows a buffer of old results.** A screen reads one result, the user types a newer query, and the screen reads on 900 ms later. With `.on_thread(1)` after the switch, it got 255 more results of the old query, and with the switch last it got none.
- **A crossing to a thread that nobody serves waits with no error.** With `hub(3)`, `cores.each(2, …)` and a crossing to thread 2, `next` was still waiting at its deadline of 3 s.
