// A filter pays for each item that it drops, and a switch for each outer item. They stop asking for
// more once the budget is spent. tests/rows.tests covers the other operators, and whole graphs.
part of proved

// Each law allows one late pull, which is the first request that every operator makes.

pub fn filter_on_budget(
  edit filter: Filtered<Arbitrary>,
  wanted: Size,
  edit budget: Budget,
  link: Link<NoCargo>,
) -> Int {
  spec before = (old filter).upstream_stream()

  claim filter.upstream_stream().passed_on - before.passed_on - result
    <= budget.spent - (old budget).spent
  claim filter.upstream_stream().late_pulls <= before.late_pulls + 1

  var count = 0
  _ = filter.pull(wanted, edit budget, _ => count += 1, link)
  count
}

pub fn switch_on_budget(edit switch: AnySwitch, wanted: Size, edit budget: Budget, link: PairLink) {
  spec before = (old switch).outer_stream()

  claim switch.outer_stream().passed_on - before.passed_on <= budget.spent - (old budget).spent
  claim switch.outer_stream().late_pulls <= before.late_pulls + 1

  _ = switch.pull(wanted, edit budget, _ => {}, link)
}
