// However many operators are in a row, one read does a bounded amount of work.
import tasks
import ../budget { Budget }
import ../cargo { Link, NoCargo }
import ../demand {
  Concatenated, Emit, Failure, Filtered, Items, Mapped, Merged, Range, Rerun, Retried, Status,
  Stream, Switched, Timed, WithFallback, Zipped, merge_all, range, retry, unlimited,
}
import ../faults { failed_with }
import ../helpers {
  Received, answer_quietly, broken, collect, empty, is_multiple, is_negative, numbers,
}
import ../hub { Hub }

// The bound in README.md, for a graph with that many operators.
fn most_items(operators: Int) -> Int { 4096 + 1024 * operators }

// Counts up from 1 forever, but expects to be asked for no more than `limit` items.
data Metered { taken: Int = 0, limit: Int }

Metered is Items, Stream {
  Item = Int
  Cargo = NoCargo

  fn pull(
    edit self,
    wanted: Size,
    edit budget: Budget,
    emit: Emit<Int>,
    _link: Link<NoCargo>,
  ) -> Status {
    expect wanted <= @limit - @taken
    for number in 1..=wanted { emit(@taken + number) }
    @taken += wanted
    if wanted > 0 { :ready } else { :waiting }
  }
}

fn millions<S: Stream + Items of Int>(take numbers: S) -> Filtered<Filtered<S>> {
  numbers.filter(is_multiple(_, 1000)).filter(is_multiple(_, 1_000_000))
}

fn try_once<S: Copy + Stream of Copy>(take stream: S) {
  with Hub = stream.hub(threads: 1) {
    stream.subscribe((edit screen) => {
      screen.request(1)
      expect screen.try_next() is none
    })
  }
}

test "one try_next puts few items through the first of three selective operators" {
  numbers = millions(Metered { limit: most_items(3) })
  try_once(numbers.filter(is_negative))
  try_once(numbers.concat_map(empty))
}

fn read_by_each_call(stream: Filtered<Filtered<Range>>) -> List<Int> {
  reading = each("next", "next_batch", "try_next")
  var items = List<Int>()
  with Hub = stream.hub(threads: 1) {
    stream.subscribe((edit screen) => {
      screen.request(unlimited)
      while not screen.is_over {
        if reading == "next_batch" {
          signal = screen.next_batch()
          if signal is some(:item(batch)) {
            items.extend(batch)
          } else {
            expect signal == :complete
          }
        } else {
          signal = if reading == "next" { screen.next() } else { screen.try_next() }
          if signal is some(:item(item)) { items.push(item) }
          expect signal is not some(:failed(_))
        }
      }
    })
  }

  items
}

test "selective filters in a row still find all of their items" {
  stream = millions(range(1, 3_000_001))
  expect read_by_each_call(stream) == [1_000_000, 2_000_000, 3_000_000]
}

test "selective filters in a row still find all of their items behind a crossing" {
  expect collect(millions(range(1, 3_000_001)).on_thread(1))
    == Received { items: [1_000_000, 2_000_000, 3_000_000] }
}

// Counts one pull's work, and fails as soon as that's too much.
shared port Work = Meter { restart, count_items, count_pull }

data Meter { items_left: Int = 0, pulls_left: Int = 0 }

fn Meter.restart(edit self, items: Int, pulls: Int) { (@items_left, @pulls_left) = (items, pulls) }

fn Meter.count_items(edit self, count: Int) -> Bool {
  @items_left -= count
  @items_left >= 0
}

fn Meter.count_pull(edit self) -> Bool {
  @pulls_left -= 1
  @pulls_left >= 0
}

// Any graph of operators, over feeds that count from `next` up to `end`.
type Graph =
  | feed(Feed)
  | map(Box<Mapped<Graph, Int>>)
  | filter(Box<Filtered<Graph>>)
  | merge(Box<Merged<Graph>>)
  | zip(Box<Zipped<Graph, Graph>>)
  | concat(Box<Concatenated<Graph, Graph>>)
  | switch(Box<Switched<Graph, Graph>>)
  | fallback(Box<WithFallback<Graph, Graph>>)
  | retry(Box<Retried<Graph>>)
  | rerun(Box<Rerun<Graph>>)
  | timeout(Box<Timed<Graph>>)

data Feed { next: Int = 0, end: Int = Int.max_value(), is_broken: Bool = false }

Graph is Items, Stream {
  Item = Int
  Cargo = NoCargo

  fn pull(
    edit self,
    wanted: Size,
    edit budget: Budget,
    emit: Emit<Int>,
    _link: Link<NoCargo>,
  ) -> Status {
    (items, status) = @pull_list(wanted, edit budget)
    for item in items { emit(item) }
    status
  }
}

fn Graph.pull_list(edit self, wanted: Size, edit budget: Budget) -> (List<Int>, Status) {
  var items = List<Int>()
  status = match edit self {
    :feed(feed) => feed.fill(wanted, edit items)
    :map(stream) => stream.pull(wanted, edit budget, item => items.push(item), answer_quietly)
    :filter(stream) => stream.pull(wanted, edit budget, item => items.push(item), answer_quietly)
    :merge(stream) => stream.pull(wanted, edit budget, item => items.push(item), answer_quietly)
    :zip(stream) => stream.pull(wanted, edit budget, pair => items.push(pair.0), answer_quietly)
    :concat(stream) => stream.pull(wanted, edit budget, item => items.push(item), answer_quietly)
    :switch(stream) => stream.pull(wanted, edit budget, item => items.push(item), answer_quietly)
    :fallback(stream) => stream.pull(wanted, edit budget, item => items.push(item), answer_quietly)
    :retry(stream) => stream.pull(wanted, edit budget, item => items.push(item), answer_quietly)
    :rerun(stream) => stream.pull(wanted, edit budget, item => items.push(item), answer_quietly)
    :timeout(stream) => stream.pull(wanted, edit budget, item => items.push(item), answer_quietly)
  }

  (items, status)
}

fn Feed.fill(edit self, wanted: Size, edit items: List<Int>) -> Status {
  count = min(wanted, @end - @next)
  expect Work.count_pull() and Work.count_items(count)
  items = numbers(@next, @next + count)
  @next += count
  if @next == @end and @is_broken { return :ended(failed_with(broken)) }
  if @next == @end { :ended(:complete) } else if count > 0 { :ready } else { :waiting }
}

fn finite(start: Int, count: Int) -> Graph { :feed(Feed { next: start, end: start + count }) }

fn endless() -> Graph { :feed(Feed {}) }

type Rate = half | one_in_1000 | nothing

fn is_kept(number: Int, rate: Rate) -> Bool {
  match rate {
    :half => number % 2 == 1
    :one_in_1000 => number % 1000 == 999
    :nothing => false
  }
}

// Its items are numbered again, so that another filter below it drops as many.
fn renumbered(number: Int, rate: Rate) -> Int {
  if rate is :half { number / 2 } else { number / 1000 }
}

fn filtered(take graph: Graph, rate: Rate) -> Graph {
  kept = Graph.filter(Box.of(graph.filter(is_kept(_, rate))))
  :map(Box.of(kept.map(renumbered(_, rate))))
}

// Drops that many items, and then fails.
fn fruitless(count: Int) -> Graph {
  filtered(:feed(Feed { end: count, is_broken: true }), :nothing)
}

fn fruitless_attempt(_attempt: Int, _passed_on: Int, count: Int) -> Graph { fruitless(count) }

// A fallback to a fallback, and so on, of which the last completes.
fn fallbacks(_failure: Failure, depth: Int) -> Graph {
  if depth == 0 { return finite(0, 0) }
  :fallback(Box.of(fruitless(900).fallback(fallbacks(_, depth - 1))))
}

fn after_failure(_failure: Failure, graph: Graph) -> Graph { graph }

fn second_attempt(attempt: Int, _passed_on: Int, graph: Graph) -> Graph {
  if attempt == 1 { fruitless(900) } else { graph }
}

// Each way in which an expansion can take much work and give little.
type Expansion = kept(Rate) | wide | unpaired | sifted | restless | retried(Dropped) | replaced
type Dropped = Int where 0 <= it <= 1024

fn expanded(number: Int, expansion: Expansion) -> Graph {
  match expansion {
    :kept(rate) => finite(renumbered(number, rate), if is_kept(number, rate) { 1 } else { 0 })
    :wide => :merge(Box.of(merge_all(List.filled(100, finite(0, 0)))))
    :unpaired => :zip(Box.of(endless().zip(finite(0, 0))))
    :sifted => filtered(finite(0, 900), :nothing)
    :restless => :switch(Box.of(endless().switch_map(expanded(_, :kept(:nothing)))))
    :retried(count) => :retry(Box.of(retry(fruitless_attempt(_, _, count), unlimited, 0s, 0s)))
    :replaced => fallbacks(broken, 30)
  }
}

type Layer =
  | filter(Rate)
  | merge_with_itself
  | zip_left
  | zip_right
  | concat(Expansion, Ahead)
  | switch(Expansion)
  | fallback
  | retry
  | short_retry
  | timeout

type Ahead = Int where 0 <= it <= 100
type Layers = List<Layer> where 2 <= it.size <= 4
type Wanted = Int where 0 <= it <= 1024

fn stacked(take graph: Graph, layer: Layer) -> Graph {
  match layer {
    :filter(rate) => filtered(graph, rate)
    :merge_with_itself => :merge(Box.of(merge_all([copy graph, graph])))
    :zip_left => :zip(Box.of(graph.zip(endless())))
    :zip_right => :zip(Box.of(endless().zip(graph)))
    :concat(expansion, ahead) => :concat(Box.of(graph.concat_map(expanded(_, expansion), ahead)))
    :switch(expansion) => :switch(Box.of(graph.switch_map(expanded(_, expansion))))
    :fallback => :fallback(Box.of(fruitless(900).fallback(after_failure(_, graph))))
    :retry => :retry(Box.of(retry(second_attempt(_, _, graph), 1, 0s, 0s)))
    :short_retry => :rerun(Box.of(graph.retry(1, 0s, 0s)))
    :timeout => :timeout(Box.of(graph.timeout(1s)))
  }
}

test "whichever operators are in a row, the work of one pull doesn't multiply" (
  layers: Layers,
  wanted: Wanted,
) with Work = Meter {} {
  var graph = endless()
  for layer in layers { graph = stacked(graph, layer) }

  // This counts every feed, and an item that a zip pairs takes one from each side.
  feeds = 1 + layers.count(layer => layer is :zip_left | :zip_right)
  most = feeds * most_items(layers.size + 1)
  for _ in 0..3 {
    Work.restart(most, 2 * most)
    var budget = Budget.new()
    (items, status) = graph.pull_list(wanted, edit budget)
    expect items.size <= wanted and status is not :ended(_)
  }
}

fn is_lucky(number: Int) -> Bool { number % 900 == 899 }

test "an input that spends the whole budget doesn't keep another from being heard" {
  hog = millions(range(1, Int.max_value())).filter(is_negative)
  lucky = range(0, 2000).filter(is_lucky)
  stream = merge_all([hog, hog]).merge(lucky)
  with Hub = stream.hub(threads: 1) {
    stream.subscribe((edit screen) => {
      screen.request(2)
      signals = List.filled_by(4, _ => screen.try_next())
      expect signals.filter_map(signal => signal) == [:item(899), :item(1799)]
    })
  }
}

test "next looks for a cancel after an item that took much work to find" {
  stream = range(0, Int.max_value()).filter(is_lucky)
  with Hub = stream.hub(threads: 1) {
    stream.subscribe((edit screen) => {
      screen.request(unlimited)
      expect screen.next() == :item(899)
      expect tasks.limit_waits(1s, () => {
        _ = tasks.sleep(1m)
        screen.next()
      }) fails tasks.CancelReason.timed_out
    })
  }
}
