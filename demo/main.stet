// A search screen. Each keystroke starts a search and cancels the one before it, each result's
// picture is downloaded in order, and the screen asks for three rows at a time. A download that
// fails or stalls is tried again, and in the end replaced.
import cores
import demand {
  Failure, Fetched, Items, Listed, Outlet, Progress, Retried, Source, Stream, Timed, WithFallback,
}
import tasks
import demand/hub { Hub }

const thread_count = 3
const screen_thread = 0
const search_thread = 1
const download_thread = 2

// Stands in for a keyboard, whose user types a query every 50 ms.
type Typing { queries: Deque<Text> }

Typing is Items, Source {
  Item = Text

  fn fetch(edit self, edit outlet: Outlet<Text>) -> Progress {
    query = @queries.pop_front() else return :complete
    _ = tasks.sleep(50ms)
    outlet.send(query)
    :more
  }
}

// Stands in for a search service that has no end of results, and takes 300 ms to find a page.
type Search { query: Text, found: Int = 0 }

Search is Items, Source {
  Item = Text

  fn fetch(edit self, edit outlet: Outlet<Text>) -> Progress fails Failure {
    if tasks.sleep(300ms) is not :woke { fail Failure { code: "canceled" } }

    // The size of the page is however many results have been requested.
    while outlet.wanted > 0 {
      @found += 1
      outlet.send("{@query}-{@found}")
    }

    :more
  }
}

// Stands in for a download of one picture. One of them fails at first, and another always stalls.
type Download { name: Text, attempt: Int }

data Picture { file: Text, note: Text = "" }

Download is Items, Source {
  Item = Picture

  fn fetch(edit self, edit outlet: Outlet<Picture>) -> Progress fails Failure {
    time = if @name == "cat-5" { 1h } else { 100ms }
    if tasks.sleep(time) is not :woke { fail Failure { code: "canceled" } }
    if @name == "cat-2" and @attempt == 1 { fail Failure { code: "offline" } }
    note = if @attempt > 1 { " (attempt {@attempt})" } else { "" }
    outlet.send(Picture { file: "{@name}.png", note })
    :complete
  }
}

fn try_download(attempt: Int, _passed_on: Int, name: Text) -> Timed<Fetched<Download>> {
  demand.from_source(Download { name, attempt }, download_thread, buffer: 1).timeout(300ms)
}

fn placeholder(failure: Failure) -> Listed<Picture> {
  demand.from_list([Picture { file: "placeholder.png", note: " ({failure.code})" }])
}

type SureDownload = WithFallback<Retried<Timed<Fetched<Download>>>, Listed<Picture>>

fn download(name: Text) -> SureDownload {
  demand.retry(try_download(_, _, name), max_retries: 2, first_pause: 50ms, longest_pause: 1s)
    .fallback(placeholder)
}

// The downloads are inside the switch, so that a new query cancels those too.
fn pictures_of(query: Text) -> demand.Concatenated<Fetched<Search>, SureDownload> {
  demand.from_source(Search { query }, search_thread, buffer: 8).concat_map(download, ahead: 2)
}

fn show_pages<S: Stream + Items of (Int, Picture)>(edit rows: demand.Subscription<S>) {
  for page in 1..=2 {
    Console.print("Page {page}")
    rows.request(3)

    // `next` returns none once all of the requested rows have come.
    while rows.next() is some(signal) {
      match signal {
        :item((rank, picture)) => Console.print("  {rank}. {picture.file}{picture.note}")
        :complete => return Console.print("No more results")
        :failed(failure) => return Console.print("The search failed: {failure}")
      }
    }
  }
}

fn main() {
  typing = demand.from_source(Typing { queries: Deque.of(["c", "ca", "cat"]) }, screen_thread)
  rows = demand.range(1, 100).zip(typing.switch_map(pictures_of))

  with Hub = rows.hub(thread_count) {
    cores.each(thread_count, thread => rows.run(thread, show_pages))
  }
}
