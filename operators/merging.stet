// Merge, which takes items from its inputs in turn.
//
// Each input is asked only for what the ones before it didn't supply. So it never gets more than
// was requested, and needs no buffer of its own.
import ../cargo { Link }
import ../demand { Emit, Items, Status, Stream }
import ../input { Input }

// The inputs that haven't ended, in the order of their next turns.
pub type Merged<S: Stream> { inputs: Deque<Input<S>>, has_started: Bool = false }

pub fn Merged.new(take streams: List<S>) -> Merged<S> {
  var inputs = Deque<Input<S>>()
  for stream in take streams { inputs.push_back(Input.new(stream)) }
  Merged { inputs }
}

pub Merged<S: Stream> is Items, Stream {
  Item = S.Item
  Cargo = S.Cargo

  fn pull(edit self, wanted: Size, emit: Emit<S.Item>, link: Link<S.Cargo>) -> Status {
    // A round may stop early, so an empty one comes first to start every input.
    if not replace(edit @has_started, true) {
      if take @round(0, emit, link) is :ended(end) { return :ended(end) }
    }

    @round(wanted, emit, link)
  }

  fn cancel(edit self, link: Link<S.Cargo>) {
    while take @inputs.pop_front() is some(input) {
      var released = input
      released.cancel(link)
    }
  }
}

// Gives each input a turn, until one fails or supplies the last of the wanted items.
fn Merged.round(edit self, wanted: Size, emit: Emit<S.Item>, link: Link<S.Cargo>) -> Status {
  var missing = wanted, status: Status = :waiting
  for _ in 0..@inputs.size {
    var input = @inputs.pop_front() else panic("each input has one turn")
    found = input.pull(missing, item => {
      missing -= 1
      emit(item)
    }, link)

    match take found {
      :ready => status = :ready
      :waiting | :ended(:complete) => {}
      :ended(:failed(failure)) => return :ended(:failed(failure))
    }

    if input.end is none { @inputs.push_back(input) }
    if wanted > 0 and missing == 0 {
      status = :ready
      break
    }
  }

  if @inputs.is_empty() { :ended(:complete) } else { status }
}
