// The operators that look at one item at a time.
import ../budget { Budget }
import ../cargo { Link }
import ../demand { Emit, Items, Sift, Status, Stream, max_steps }

pub type Mapped<S: Stream, U: Owned> { upstream: S, convert: fn(S.Item) -> U }

pub fn Mapped.new(take upstream: S, take convert: fn(S.Item) -> U) -> Mapped<S, U> {
  Mapped { upstream, convert }
}

pub Mapped<S: Stream, U: Owned> is Items, Stream {
  Item = U
  Cargo = S.Cargo

  inline fn pull(
    edit self,
    wanted: Size,
    edit budget: Budget,
    emit: Emit<U>,
    link: Link<S.Cargo>,
  ) -> Status {
    @upstream.sift(wanted, edit budget, item => {
      emit(@convert(item))
      item
    }, link)
  }

  fn cancel(edit self, link: Link<S.Cargo>) { @upstream.cancel(link) }
}

pub type Filtered<S: Stream> { upstream: S, keep: fn(S.Item) -> Bool }

pub fn Filtered.new(take upstream: S, take keep: fn(S.Item) -> Bool) -> Filtered<S> {
  Filtered { upstream, keep }
}

pub Filtered<S: Stream> is Items, Stream {
  Item = S.Item
  Cargo = S.Cargo

  inline fn pull(
    edit self,
    wanted: Size,
    edit budget: Budget,
    emit: Emit<S.Item>,
    link: Link<S.Cargo>,
  ) -> Status {
    @sift(wanted, edit budget, item => {
      emit(item)
      none
    }, link)
  }

  // Requests again to make up for the items that it drops.
  inline fn sift(
    edit self,
    wanted: Size,
    edit budget: Budget,
    sift: Sift<S.Item>,
    link: Link<S.Cargo>,
  ) -> Status {
    var missing: Int = wanted, examined = 0
    loop {
      // Only its first request can come after the budget is spent.
      invariant examined == 0 or not budget.is_spent()

      before = examined
      var dropped: Size = 0
      status = @upstream.sift(min(missing, max_steps), edit budget, item => {
        examined += 1
        if not @keep(item) {
          dropped += 1
          return item
        }

        missing -= 1
        sift(item)
      }, link)

      budget.spend(dropped)
      if missing == 0 or status is not :ready or examined == before { return status }
      if examined >= max_steps or budget.is_spent() { return :ready }
    }
  }

  fn cancel(edit self, link: Link<S.Cargo>) { @upstream.cancel(link) }
}

// What proofs/budget.stet needs to see.
pub spec fn Filtered.upstream_stream(self) -> S { @upstream }
