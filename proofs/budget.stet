// A filter pays for each item that it drops, and a switch for each outer item. They stop asking for
// more once the budget is spent. tests/read_budget.tests covers the other operators, and whole
// graphs.
part of proved

// `late_pulls` counts those that began with the budget already spent.
pub data Watched { stream: Arbitrary, late_pulls: Size }

pub Watched is Items, Stream {
  Item = Numbered
  Cargo = NoCargo

  fn pull(
    edit self,
    wanted: Size,
    edit budget: Budget,
    emit: Emit<Numbered>,
    link: Link<NoCargo>,
  ) -> Status {
    if budget.is_spent() { @late_pulls += 1 }
    @stream.pull(wanted, edit budget, emit, link)
  }
}

spec fn Watched.taken_since(self, before: Watched) -> Int {
  @stream.passed_on - before.stream.passed_on
}

// Each law allows one late pull, which is the first request that every operator makes.

pub fn filter_on_budget(
  edit filter: Filtered<Watched>,
  wanted: Size,
  edit budget: Budget,
  link: Link<NoCargo>,
) -> Int {
  spec before = (old filter).upstream_stream()

  claim filter.upstream_stream().taken_since(before) - result <= budget.spent - (old budget).spent
  claim filter.upstream_stream().late_pulls <= before.late_pulls + 1

  var count = 0
  _ = filter.pull(wanted, edit budget, _ => count += 1, link)
  count
}

pub fn switch_on_budget(
  edit switch: Switched<Watched, Arbitrary>,
  wanted: Size,
  edit budget: Budget,
  link: PairLink,
) {
  spec before = (old switch).outer_stream()

  claim switch.outer_stream().taken_since(before) <= budget.spent - (old budget).spent
  claim switch.outer_stream().late_pulls <= before.late_pulls + 1

  _ = switch.pull(wanted, edit budget, _ => {}, link)
}
