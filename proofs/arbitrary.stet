// Stand-ins for any stream and any source. A proof covers every script that they could have.
part of proved

// An item that says where it came from, and how many came from there before it.
pub data Numbered { source: Int, number: Size }

// What one pull finds and spends, and whether there was an item to spare before it.
pub data Turn { ready: Size, steps: Size, status: Status, has_spare: Bool }

pub data Arbitrary { source: Int, passed_on: Size, turns: List<Turn> }

pub Arbitrary is Items, Stream {
  Item = Numbered
  Cargo = NoCargo

  fn pull(
    edit self,
    wanted: Size,
    edit budget: Budget,
    emit: Emit<Numbered>,
    _link: Link<NoCargo>,
  ) -> Status {
    turn = take @turns.pop() else return :waiting
    budget.spend(turn.steps)
    for _ in 0..min(turn.ready, wanted) { emit(@next_item()) }
    turn.status
  }

  fn has_spare(self) -> Bool { @turns.last()?.has_spare == true }

  fn take_spare(edit self) -> Numbered {
    _ = @turns.pop()
    @next_item()
  }
}

fn Arbitrary.next_item(edit self) -> Numbered {
  @passed_on += 1
  Numbered { source: @source, number: @passed_on - 1 }
}

// It takes no notice of `outlet.wanted`.
pub data ArbitrarySource { items: List<Int>, progress: Progress, failure: Failure? }

pub ArbitrarySource is Items, Source {
  Item = Int

  fn fetch(edit self, edit outlet: Outlet<Int>) -> Progress fails Failure {
    for item in @items { outlet.send(item) }
    if @failure is some(failure) { fail failure }
    @progress
  }
}

// How an operator with two Arbitrary inputs calls the hub.
type PairLink = Link<Either<NoCargo, NoCargo>>

// How one with an Arbitrary input and a timer does.
type TimerLink = Link<Either<NoCargo, Timing>>
