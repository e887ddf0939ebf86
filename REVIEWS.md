# Reviews

## 2027-01-09, at 62cdafe

### What was tried
- The README's download and gallery, in a separate app that adds the package, on real threads.
- About 180,000 generated runs against plain lists. The graphs had a merge, a timeout, a short retry and a fallback inside a `concat_map` or a switch, and those inside a second retry, a zip, a merge and a crossing. None lost or reordered an item, hung, or left a lane open.
- Negative pauses, pauses of `forever`, a first pause above the longest, `unlimited` buffers and `ahead`, an empty merge, and a range that ends at the largest Int. All were right.
- 100,000 downloads at once in a merge and in a `concat_map`, a merge of a million ranges, a million switches and 10,000 screens by `subscribe`. Each took about 2 s or less.
- The same graph at several speeds of screen, with and without a retry, and by `run` and by `subscribe`. That found the bugs below.

### Bugs, worst first

#### 1. A screen that's slow to ask makes a healthy stream time out
Rule 10 in NOTES.md says "Being slow to ask never causes one."

**Input.** `lookup` is a source on thread 1 that sends 7 after 100 ms. `download(n)` is one that sends n after 300 ms. The screen calls `request(1)` and `next()`, rests, and repeats.
```stet
lookup.concat_map(download).timeout(1s).merge(range(1, 2))
```
**Right answer.** 1, 7 and completion, however long the rest is. The stream needs 400 ms of its 1 s.

**What it did,** in simulation and on real threads:

| Rest | The screen got |
|-|-|
| 0, 500 ms or 2 s | 1, 7, completion |
| 900 ms | 1, and "timeout" at 1,000 ms |

It also happens when no source ever waits. With the same screen, `range(0, 2001).on_thread(1).filter(is_2000).timeout(100ms).merge(range(-10, 0))` gives 2000 and completes with rests of 0 or 16 ms. With rests of 30 or 90 ms it fails with "timeout", and 2000 never comes.

The README's own limit is wrong in the same way. It says that a screen whose reads are always more than the limit apart never times out a stream that keeps dropping items. Take `range(0, Int.max_value()).filter(keeps_nothing).timeout(100ms)`, request 1, and call `try_next` at 0, 150 and 270 ms. The third call should return none, and it returned "timeout".

NOTES.md's line on late reads allows all of these answers, so it disagrees with rule 10. The last ticket says to keep what a late read does, but it was answering a question that gave the rule as "rule 10 wins".

#### 2. Many screens that call `run` on one hub take minutes and gigabytes
**Input.** A hub of 4 threads. Each screen reads all of `range(0, 1000).concat_map(download, ahead: 2)`, where a download is a source on thread 1, 2 or 3, with a buffer of 1, that sleeps for 0 s and sends one number. The screens are started as the README allows, by `cores.each(4, thread => tasks.each_index(screens, _ => gallery.run(thread, …)))`.

**Right answer.** About the time and memory that the same screens take by `serve` and `subscribe`. The README offers both ways, and gives no limit for `run`.

**What it did,** in an optimized build on four cores. Every screen's count of items was right.

| Screens | By `run` | By `serve` and `subscribe` |
|-:|-|-|
| 100 | 0.6 s, 80 MB | 0.1 s, 13 MB |
| 300 | 8 s, 610 MB | 0.1 s, 13 MB |
| 500 | 27 s, 1.6 GB | 0.5 s, 13 MB |
| 1,000 | 217 s, 6.5 GB | 0.9 s, 14 MB |

#### 3. A retry changes the items of a stream that doesn't fail
**Input.** `range(0, 20000).filter(is_multiple_of_32).switch_map(just_that_number)`, read to its end, alone and then with `.retry(1, 0s, 0s)`. It has no crossing and no clock.

**Right answer.** The same items both times, by rule 13 in NOTES.md and the last ticket's "Must hold".

**What it did.** Alone it gave 4320, 8672, 12800, 16896 and 19968. With the retry it gave 4096, 8192, 12544, 16896 and 19968.

The harm is slight, since either list is one that a switch may give, and the last item is the same. Of the divisors from 2 to 39, only 32 showed it.

### Known gaps that could hurt a user, for the owner to decide
Each is named in README.md or NOTES.md, and each was tried.
- **The short retry can repeat an item forever.** A source sends its one item and then stalls before it completes. With `.timeout(100ms).retry(1, 10ms, 1s)`, the screen got that item again every 110 ms, for as long as it read. The README's download has this shape, so one such picture would fill a gallery and hold up all the rest. This is the open question in NOTES.md.
- **One screen's cancel can still cut off another.** Screens A and B call `run` in the same order on both threads, but B's call on thread 1 comes 5 ms after its call on thread 0. A is canceled at 50 ms. B got 4 of its 30 items, and then "interrupted". NOTES.md allows it ("any other takes them"), but rule 8 doesn't, and the README asks only for the same order.
- **A source's own failure with the code "interrupted" skips both retry and fallback.** That's a natural code for a dropped connection. With 3 retries and a fallback, the screen got the failure at once.
- **A second `run` after the first has ended gets "interrupted" and no items,** since the hub has stopped for good.
