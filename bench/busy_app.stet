// Times the streams of a busy app on four threads, and checks every total. Build it with
// optimization. With arguments, such as `zip batches`, it runs only the rows that have those words.
import cores
import demand {
  Fetched, Items, Outlet, Progress, Source, Stream, Subscription, from_source, merge_all,
}
import tasks
import demand/hub { Hub }

const thread_count = 4
const page_size = 20

data Story { number: Int, text: Text }

// Sends the stories from `next` up to `end`, at most `per_fetch` at a time.
type Feed { next: Int = 0, end: Int, per_fetch: Int = 50, is_quiet: Bool = false }

Feed is Items, Source {
  Item = Story

  fn fetch(edit self, edit outlet: Outlet<Story>) -> Progress {
    if @is_quiet {
      _ = tasks.sleep(1h)
      return :more
    }

    for _ in 0..min(min(@per_fetch, outlet.wanted), @end - @next) {
      outlet.send(Story { number: @next, text: "Story {@next} of the morning's news feed" })
      @next += 1
    }

    if @next == @end { :complete } else { :more }
  }
}

// Spreads the feeds over threads 1 to 3.
fn start(take feed: Feed, index: Int, buffer: Int = demand.default_buffer) -> Fetched<Feed> {
  from_source(feed, 1 + index % 3, buffer)
}

fn is_even(story: Story) -> Bool { story.number % 2 == 0 }

fn halved(story: Story) -> Story { Story { number: story.number / 2, text: story.text } }

fn download(result: Story) -> Fetched<Feed> {
  start(Feed { next: result.number * 4, end: (result.number + 1) * 4 }, result.number, 4)
}

fn search(query: Story) -> Fetched<Feed> {
  start(Feed { next: query.number * 20, end: (query.number + 1) * 20 }, 1 + query.number % 2, 64)
}

type Reading = singly | batches

// What a screen has read. `last` is the number of the last item.
type Tally { items: Int = 0, total: Int = 0, last: Int = -1, bytes: Int = 0 }

fn Tally.add(edit self, story: Story) {
  @items += 1
  @total += story.number
  @last = story.number

  // It looks at the text, as a screen would, so that the compiler can't leave a map's copy out.
  if story.text[0] == 'S' { @bytes += story.text.size }
}

fn Tally.add_pair(edit self, pair: (Story, Story)) {
  @add(pair.0)
  @add(pair.1)
}

// Whether it has read that many feeds, of that many stories each.
fn Tally.has_feeds(self, feeds: Int, each: Int) -> Bool {
  @items == feeds * each and @total == feeds * (each * (each - 1) / 2) and @bytes >= 34 * @items
}

// Reads a page at a time, until the stream ends or `limit` stories have come.
fn read_pages<S: Stream>(
  edit screen: Subscription<S>,
  reading: Reading,
  limit: Int,
  add: fn(edit Tally, S.Item),
) -> Tally {
  var tally = Tally {}
  while not screen.is_over and tally.items < limit {
    screen.request(page_size)
    match reading {
      :singly => while screen.next() is some(:item(item)) { add(edit tally, item) }
      :batches => while screen.next_batch() is some(:item(batch)) {
        for item in batch { add(edit tally, item) }
      }
    }
  }

  tally
}

// Runs `work` once for each way of reading, and prints its time and the wakeups that it returns.
fn time<E>(name: Str, work: fn(Reading) -> Int fails E) fails E {
  for reading in Reading.all {
    if not Env.args().all(word => word == name or word == reading.name) { continue }
    began = Clock.monotonic()
    wakeups = work(reading).with_commas().pad_start(11)
    ms = (Clock.monotonic() - began).ms().with_commas().pad_start(7)
    Console.print("{name.pad_end(9)}{reading.name.pad_end(8)}{ms} ms{wakeups} wakeups")
  }
}

fn time_screen<S: Copy + Stream of Copy>(
  name: Str,
  stream: S,
  add: concurrent fn(edit Tally, S.Item),
  is_right: concurrent fn(Tally) -> Bool,
  limit: Int = demand.unlimited,
) {
  time(name, reading => with Hub = stream.hub(thread_count) {
    cores.each(thread_count, thread => stream.run(thread, (edit screen) => {
      if not is_right(read_pages(edit screen, reading, limit, add)) { panic("a total is wrong") }
    }))

    stream.stats().wakeups
  })
}

fn time_many_screens(screens: Int, each: Int) {
  feeds = List.filled_by(screens, index => start(Feed { end: each }, index))
  time("screens", reading => with Hub = feeds[0].hub(thread_count) {
    cores.each(thread_count, thread => {
      if thread > 0 { return feeds[0].serve(thread) }
      tasks.each_index(screens, index => feeds[index].subscribe((edit screen) => {
        tally = read_pages(edit screen, reading, demand.unlimited, Tally.add)
        if not tally.has_feeds(1, each) { panic("a total is wrong") }
      }))

      feeds[0].stop()
    })

    feeds[0].stats().wakeups
  })
}

fn main() {
  time_screen(
    "feed",
    start(Feed { end: 20_000_000 }, 0),
    Tally.add,
    t => t.has_feeds(1, 20_000_000),
  )

  trickle = start(Feed { end: 5_000_000, per_fetch: 1 }, 0)
  time_screen("trickle", trickle, Tally.add, t => t.has_feeds(1, 5_000_000))

  busy = List.filled_by(8, i => start(Feed { end: 2_000_000 }, i).filter(is_even).map(halved))
  time_screen("merge", merge_all(busy), Tally.add, t => t.has_feeds(8, 1_000_000))

  wide = List.filled_by(204, i => start(Feed { end: 1_000_000, is_quiet: i >= 4 }, i))
  time_screen("quiet", merge_all(wide), Tally.add, t => t.has_feeds(4, 1_000_000), 4_000_000)

  pairs = start(Feed { end: 10_000_000 }, 0).zip(start(Feed { end: 10_000_000 }, 1))
  time_screen("zip", pairs, Tally.add_pair, t => t.has_feeds(2, 10_000_000))

  downloads = start(Feed { end: 500_000 }, 0).concat_map(download, ahead: 4)
  time_screen("expand", downloads, Tally.add, t => t.has_feeds(1, 2_000_000))

  searches = start(Feed { end: 500_000, per_fetch: 1 }, 0, 1).switch_map(search)
  time_screen("switch", searches, Tally.add, t => t.last == 500_000 * 20 - 1)

  time_many_screens(100, 200_000)
}
