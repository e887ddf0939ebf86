// Fallback: a second stream takes over if the first one fails.
import ../budget { Budget }
import ../cargo { Either, Link }
import ../demand { Emit, Failure, Items, OneOf, Status, Stream }

pub type WithFallback<S: Stream, Second: Stream + Items of S.Item> {
  current: OneOf<S, Second>,
  replacement: fn(Failure) -> Second,
}

pub fn WithFallback.new(
  take first: S,
  take replacement: fn(Failure) -> Second,
) -> WithFallback<S, Second> {
  WithFallback { current: :left(first), replacement }
}

pub WithFallback<S: Stream, Second: Stream + Items of S.Item> is Items, Stream {
  Item = S.Item
  Cargo = Either<S.Cargo, Second.Cargo>

  // What the first stream leaves of the request is passed to the second.
  fn pull(
    edit self,
    wanted: Size,
    edit budget: Budget,
    emit: Emit<S.Item>,
    link: Link<Either<S.Cargo, Second.Cargo>>,
  ) -> Status {
    var missing: Int = wanted
    status = @current.pull(wanted, edit budget, item => {
      missing -= 1
      emit(item)
    }, link)

    :ended(:failed(fault)) = status else return status
    if @current is :right(_) { return status }
    failure = fault.recoverable() else return status

    @current.cancel(link)
    @current = :right(@replacement(failure))
    budget.spend(1)
    if budget.is_spent() { return :ready }
    second = @current.pull(missing, edit budget, emit, link)

    // A pull of 0 doesn't show that it has no items.
    if second is :waiting and missing < wanted { :ready } else { second }
  }

  fn cancel(edit self, link: Link<Either<S.Cargo, Second.Cargo>>) { @current.cancel(link) }
}

// What proofs/recovery.stet needs to see.
pub spec fn WithFallback.current_stream(self) -> OneOf<S, Second> { @current }
pub spec fn WithFallback.replacement_for(self, failure: Failure) -> Second { @replacement(failure) }
