// How a merge hears which of its inputs have news, so that it needn't look at the quiet ones.
import tasks { Notify, UnitId }
import ./layout { Address }

// Whom a lane or a board tells of news: a task, or a merge's board, with the number of an input.
internal type Listener = task(Notify) | merge(Address, u32)

// `holder` is the unit of work that has to close it.
internal type Board {
  pub readonly listener: Listener? = none,
  holder: UnitId? = none,
  posted: List<u32> = [],
}
  claim if @listener is none { @posted.is_empty() }

internal fn Board.new(listener: Listener, holder: UnitId) -> Board { Board { listener, holder } }

internal fn Board.closed() -> Board { Board {} }

internal fn Board.is_open(self) -> Bool { @listener is not none }

internal fn Board.is_held_by(self, unit: UnitId) -> Bool { @holder == unit }

// Returns whom to tell, unless they've been told since they last read the board.
internal fn Board.post(edit self, input: u32) -> Listener? {
  claim identical(@listener, old @listener)
  claim @posted == if @listener is none { old @posted } else { old @posted + [input] }
  claim identical(result, if (old @posted).is_empty() { @listener } else { none })

  listener = try @listener
  @posted.push(input)
  if @posted.size == 1 { listener } else { none }
}

// Takes the inputs that have been posted. A late post may have been meant for an earlier merge.
internal fn Board.read(edit self) -> List<u32> {
  claim result == old @posted and @posted.is_empty() and identical(@listener, old @listener)

  @posted.take()
}
