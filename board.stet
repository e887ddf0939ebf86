// How a merge hears which of its inputs have news, so that it needn't look at the quiet ones.
import tasks { Notify, UnitId }
import ./layout { Address }

// Whom a lane or a board tells of news: a task, or a merge's board, with the number of an input.
internal type Listener = task(Notify) | merge(Address, u32)

// `holder` is the unit of work that has to close it.
internal type Board {
  pub readonly listener: Listener? = none,
  holder: UnitId? = none,
  posted: List<u32> = [],
}
  claim if @listener is none { @posted.is_empty() }

fn Board.new(listener: Listener, holder: UnitId) -> Board { Board { listener, holder } }

fn Board.closed() -> Board { Board {} }

fn Board.is_open(self) -> Bool { @listener is not none }

fn Board.is_held_by(self, unit: UnitId) -> Bool { @holder == unit }

// Returns whom to tell, unless they've been told since they last read the board.
fn Board.post(edit self, input: u32) -> Listener? {
  claim identical(@listener, old @listener)
  claim @posted == if @listener is none { old @posted } else { old @posted + [input] }
  claim identical(result, if (old @posted).is_empty() { @listener } else { none })

  listener = try @listener
  @posted.push(input)
  if @posted.size == 1 { listener } else { none }
}

// Takes the inputs that have been posted. A late post may have been meant for an earlier merge.
fn Board.read(edit self) -> List<u32> {
  claim result == old @posted and @posted.is_empty() and identical(@listener, old @listener)

  @posted.take()
}

// The boards of one stripe.
internal type BoardTable { pub readonly boards: List<Board> = [], free: List<u32> = [] }
  // No two merges are given the same board.
  claim every at in @free { at < @boards.size and not @boards[at].is_open() }
  claim every i in 0..@free.size {
    every j in 0..i { @free[i] != @free[j] }
  }

internal fn BoardTable.new() -> BoardTable { BoardTable {} }

internal fn BoardTable.open_count(self) -> Int { @boards.size - @free.size }

internal fn BoardTable.listeners(self) -> List<Listener> {
  @boards.filter_map(board => board.listener)
}

internal fn BoardTable.open(edit self, listener: Listener, unit: UnitId) -> u32 {
  claim result >= (old @boards).size or not (old @boards)[result].is_open()
  claim identical(@boards[result], Board.new(listener, unit))
  claim every at in 0..(old @boards).size {
    at == result or identical(@boards[at], (old @boards)[at])
  }

  board = Board.new(listener, unit)
  if @free.pop() is some(at) {
    @boards[at] = board
    return at
  }

  @boards.push(board)
  u32(@boards.size - 1)
}

internal fn BoardTable.post(edit self, at: u32, input: u32) -> Listener? { @boards[at].post(input) }

internal fn BoardTable.read(edit self, at: u32) -> List<u32> { @boards[at].read() }

internal fn BoardTable.close(edit self, at: u32) {
  if not @boards[at].is_open() { panic("a board is closed only once") }
  @boards[at] = Board.closed()
  @free.push(at)
}

internal fn BoardTable.close_all_of(edit self, unit: UnitId) {
  claim @boards.size == (old @boards).size
  claim every at in 0..@boards.size {
    if (old @boards)[at].is_held_by(unit) {
      not @boards[at].is_open()
    } else {
      identical(@boards[at], (old @boards)[at])
    }
  }

  for at in 0..@boards.size {
    if @boards[at].is_held_by(unit) { @close(u32(at)) }
  }
}
