// Streams of different types never share a hub, whichever operator it is that they differ by.
import tasks
import ../demand { Crossed, Failure, Range, Stream, merge_all, range, retry }
import ../helpers { count_to, doubled, is_odd, read_all }
import ../hub { Hub }

fn nothing(_failure: Failure) -> Range { range(0, 0) }

fn feed_from(_attempt: Int, passed_on: Int) -> Crossed<Range> {
  range(passed_on, 9).on_thread(0, 2)
}

fn expect_to_complete<S: Copy + Stream of Copy>(stream: S) {
  stream.run(0, (edit own) => expect read_all(edit own).failure is none)
}

test "each type of stream still completes after the hubs of the others have stopped" {
  feed = range(0, 9).on_thread(0, 2)
  mapped = feed.map(doubled)
  filtered = feed.filter(is_odd)
  merged = merge_all([feed])
  crossed = feed.on_thread(0)
  joined = feed.merge(range(0, 9))
  zipped = feed.zip(range(0, 9))
  expanded = feed.concat_map(count_to)
  switched = feed.switch_map(count_to)
  replaced = feed.fallback(nothing)
  retried = retry(feed_from, 1, 1s, 1s)
  rerun = feed.retry(1, 1s, 1s)
  timed = feed.timeout(1h)
  with Hub = feed.hub(1),
      Hub = mapped.hub(1),
      Hub = filtered.hub(1),
      Hub = merged.hub(1),
      Hub = crossed.hub(1),
      Hub = joined.hub(1),
      Hub = zipped.hub(1),
      Hub = expanded.hub(1),
      Hub = switched.hub(1),
      Hub = replaced.hub(1),
      Hub = retried.hub(1),
      Hub = rerun.hub(1),
      Hub = timed.hub(1) {
    expect_to_complete(feed)
    expect_to_complete(mapped)
    expect_to_complete(filtered)
    expect_to_complete(merged)
    expect_to_complete(crossed)
    expect_to_complete(joined)
    expect_to_complete(zipped)
    expect_to_complete(expanded)
    expect_to_complete(switched)
    expect_to_complete(replaced)
    expect_to_complete(retried)
    expect_to_complete(rerun)
    expect_to_complete(timed)
  }
}
