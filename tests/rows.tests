// However many operators are in a row, one read does a bounded amount of work.
import tasks
import ../cargo { Link, NoCargo }
import ../demand { Emit, Filtered, Items, Range, Status, Stream, range, unlimited }
import ../helpers { Received, collect }
import ../hub { Hub }

// The bound in README.md, for a graph with that many operators.
fn most_items(operators: Int) -> Int { 4096 + 1024 * operators }

// Counts up from 1 forever, but expects to be asked for no more than `limit` items.
data Metered { taken: Int = 0, limit: Int }

Metered is Items, Stream {
  Item = Int
  Cargo = NoCargo

  fn pull(edit self, wanted: Size, emit: Emit<Int>, _link: Link<NoCargo>) -> Status {
    expect wanted <= @limit - @taken
    for number in 1..=wanted { emit(@taken + number) }
    @taken += wanted
    if wanted > 0 { :ready } else { :waiting }
  }
}

fn is_multiple(number: Int, of: Int) -> Bool { number % of == 0 }

fn is_negative(number: Int) -> Bool { number < 0 }

fn empty(_number: Int) -> Range { range(0, 0) }

fn millions<S: Stream + Items of Int>(take numbers: S) -> Filtered<Filtered<S>> {
  numbers.filter(is_multiple(_, 1000)).filter(is_multiple(_, 1_000_000))
}

fn try_once<S: Copy + Stream of Copy>(take stream: S) {
  with Hub = stream.hub(threads: 1) {
    stream.subscribe((edit screen) => {
      screen.request(1)
      expect screen.try_next() is none
    })
  }
}

test "one try_next puts few items through the first of three selective operators" {
  numbers = millions(Metered { limit: most_items(3) })
  try_once(numbers.filter(is_negative))
  try_once(numbers.concat_map(empty))
}

fn read_by_each_call(stream: Filtered<Filtered<Range>>) -> List<Int> {
  reading = each("next", "next_batch", "try_next")
  var items = List<Int>()
  with Hub = stream.hub(threads: 1) {
    stream.subscribe((edit screen) => {
      screen.request(unlimited)
      while not screen.is_over {
        if reading == "next_batch" {
          signal = screen.next_batch()
          if signal is some(:item(batch)) {
            items.extend(batch)
          } else {
            expect signal == :complete
          }
        } else {
          signal = if reading == "next" { screen.next() } else { screen.try_next() }
          if signal is some(:item(item)) { items.push(item) }
          expect signal is not some(:failed(_))
        }
      }
    })
  }

  items
}

test "selective filters in a row still find all of their items" {
  stream = millions(range(1, 3_000_001))
  expect read_by_each_call(stream) == [1_000_000, 2_000_000, 3_000_000]
}

test "selective filters in a row still find all of their items behind a crossing" {
  expect collect(millions(range(1, 3_000_001)).on_thread(1))
    == Received { items: [1_000_000, 2_000_000, 3_000_000] }
}
