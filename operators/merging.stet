// Merge, which takes items from its inputs in turn.
//
// Each input is asked only for what the ones before it didn't supply. So it never gets more than
// was requested, and needs no buffer of its own. An input that has nothing is passed over until one
// of its lanes or alarms posts it on the merge's board.
import ../budget { Budget }
import ../calls { Call, ask_hub }
import ../cargo { Link }
import ../demand { BatchSize, Emit, Items, Status, Stream }
import ../index_set { IndexSet }
import ../layout { Address }

// A merge that's never idle still reads its board this often, so that posts can't pile up there.
const max_rounds_unread = 1024

pub type Merged<S: Stream> {
  // Each is none once it has ended. Of the rest, those that aren't awake are asleep.
  inputs: List<S?>,
  awake: IndexSet,
  awake_count: Size,
  asleep_count: Size = 0,
  // The awake inputs in which a pull of 0 may find something. The others were waiting at their last
  // one, and have had no turn and no post since.
  unsettled: IndexSet,
  // The first input to consider for the next turn.
  cursor: Size = 0,
  board: Address? = none,
  rounds_unread: Size = 0,
}

pub fn Merged.new(take streams: List<S>) -> Merged<S> {
  count = streams.size
  var inputs = List<S?>()
  inputs.reserve_exact(count)
  for stream in take streams { inputs.push(stream) }
  Merged {
    inputs,
    awake: IndexSet.full(count),
    awake_count: count,
    unsettled: IndexSet.full(count),
  }
}

pub Merged<S: Stream> is Items, Stream {
  Item = S.Item
  Cargo = S.Cargo

  inline fn pull(
    edit self,
    wanted: Size,
    edit budget: Budget,
    emit: Emit<S.Item>,
    link: Link<S.Cargo>,
  ) -> Status {
    // A round may stop early, so an empty one comes first to start every input.
    if @board is none { budget.spend(@inputs.size) }
    if wanted == 0 or @board is none {
      status = @empty_round(edit budget, emit, link)
      if wanted == 0 or status is :ended(_) { return status }
    }

    @round(@board else panic("it has started"), wanted, edit budget, emit, link)
  }

  // An input that's asleep has nothing to spare.
  inline fn has_spare(self) -> Bool {
    @inputs.get(@cursor) is some(some(input)) and input.has_spare()
  }

  inline fn take_spare(edit self) -> S.Item {
    at = @cursor
    @cursor = if at + 1 == @inputs.size { 0 } else { at + 1 }
    @unsettled.add(at)
    edit input = @inputs[at] else panic("an input that has ended has nothing to spare")
    input.take_spare()
  }

  fn cancel(edit self, link: Link<S.Cargo>) {
    for edit input in @inputs {
      if edit input is some(stream) { stream.cancel(link) }
      input = none
    }

    if @board.take() is some(board) { _ = ask_hub(link, :close_board(board)) }
  }
}

// Gives each input a turn, until one fails, supplies the last of the wanted items or spends the
// last of the budget.
inline fn Merged.round(
  edit self,
  board: Address,
  wanted: BatchSize,
  edit budget: Budget,
  emit: Emit<S.Item>,
  link: Link<S.Cargo>,
) -> Status {
  count = @inputs.size
  var missing: Int = wanted, turns_left = Int(count), is_ready = false, has_read_board = false
  while turns_left > 0 {
    at = @cursor
    if not @awake.has(at) {
      // Nobody is passed over without a look at the board.
      if not has_read_board and @asleep_count > 0 {
        has_read_board = true
        if @read_board(board, link) { is_ready = true }
      }

      next = min(@awake.first_from(at) else count, at + turns_left)
      turns_left -= next - at
      @cursor = if next == count { 0 } else { next }
      continue
    }

    turns_left -= 1
    @cursor = if at + 1 == count { 0 } else { at + 1 }
    edit input = @inputs[at] else panic("an input that has ended isn't awake")
    status = input.pull(
      missing,
      edit budget,
      item => {
        missing -= 1
        emit(item)
      },
      (call, edit cargo) => link(for_input(call, board, at), edit cargo),
    )

    match status {
      :ready => {
        is_ready = true
        @unsettled.add(at)
      }
      :waiting => @put_to_sleep(at)
      :ended(end) => {
        @remove(at, link)
        if end is :failed(_) { return status }
      }
    }

    if missing == 0 or budget.is_spent() {
      is_ready = true
      break
    }
  }

  if @awake_count + @asleep_count == 0 { return :ended(:complete) }

  // A board that has unread posts doesn't wake anybody.
  @rounds_unread += 1
  is_due = not (is_ready or has_read_board) or @rounds_unread > max_rounds_unread
  if (is_due and @read_board(board, link)) or is_ready { :ready } else { :waiting }
}

// Has whatever an input opens report to the board, unless a merge inside it has spoken for that.
inline fn for_input(take call: Call, board: Address, at: Size) -> Call {
  match call {
    :hub(:open(thread, count, none)) => :hub(:open(thread, count, :merge(board, u32(at))))
    :hub(:open_board(none)) => :hub(:open_board(:merge(board, u32(at))))
    :reader(:set_alarm(due, none)) => :reader(:set_alarm(due, :merge(board, u32(at))))
    else => call
  }
}

// Gives a pull of 0 to each input that may have ended, or has yet to start.
inline fn Merged.empty_round(
  edit self,
  edit budget: Budget,
  emit: Emit<S.Item>,
  link: Link<S.Cargo>,
) -> Status {
  board = @board else @open_board(link)
  _ = @read_board(board, link)
  var from: Size = 0, is_ready = false
  while from < @inputs.size and @unsettled.first_from(from) is some(at) {
    from = at + 1
    edit input = @inputs[at] else panic("an input that has ended is settled")
    status = input.pull(
      0,
      edit budget,
      emit,
      (call, edit cargo) => link(for_input(call, board, at), edit cargo),
    )
    match status {
      :ready => is_ready = true
      :waiting => @unsettled.remove(at)
      :ended(end) => {
        @remove(at, link)
        if end is :failed(_) { return status }
      }
    }
  }

  if @awake_count + @asleep_count == 0 { return :ended(:complete) }
  if is_ready { :ready } else { :waiting }
}

fn Merged.open_board(edit self, link: Link<S.Cargo>) -> Address {
  :board(board) = ask_hub(link, :open_board(none)) else panic("a board always opens")
  @board = board
  board
}

// Wakes the inputs that have been posted, and returns whether there were any posts.
fn Merged.read_board(edit self, board: Address, link: Link<S.Cargo>) -> Bool {
  :posted(posted) = ask_hub(link, :read_board(board)) else panic("a board can always be read")
  @rounds_unread = 0
  for at in posted {
    if at >= @inputs.size or @inputs[at] is none { continue }
    @unsettled.add(at)
    if not @awake.has(at) {
      @awake.add(at)
      @awake_count += 1
      @asleep_count -= 1
    }
  }

  not posted.is_empty()
}

fn Merged.put_to_sleep(edit self, at: Size) {
  @awake.remove(at)
  @unsettled.remove(at)
  @awake_count -= 1
  @asleep_count += 1
}

fn Merged.remove(edit self, at: Size, link: Link<S.Cargo>) {
  if edit @inputs[at] is some(stream) { stream.cancel(link) }
  @inputs[at] = none
  @awake.remove(at)
  @unsettled.remove(at)
  @awake_count -= 1
}
