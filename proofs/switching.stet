// Once a switch accepts a newer source, it passes on nothing more from the old one.
//
// A source counts as accepted as soon as the outer stream has passed on its item, whatever the
// switch then does with that.
part of proved

pub type AnySwitch = Switched<Arbitrary, Arbitrary>

// Marks the old source, and none of the streams that the switch starts after it. A switch can't see
// the mark, so this covers every source that it ever reads.
const old_source = -1

spec fn accepted(switch: AnySwitch) -> Int { switch.outer_stream().passed_on }

spec fn is_done_with_old(switch: AnySwitch) -> Bool {
  switch.has_outer_failed() or switch.inner_stream()?.source != old_source
}

// Returns how many of the old source's items one pull passes on.
pub fn count_stale(
  edit switch: AnySwitch,
  wanted: Size,
  edit budget: Budget,
  link: PairLink,
) -> Int {
  proved require every item: Numbered { switch.expansion_of(item).source != old_source }

  // It's done with the old source from the pull in which it accepts another, and stays so.
  claim if accepted(switch) > accepted(old switch) { is_done_with_old(switch) and result == 0 }
  claim if is_done_with_old(old switch) { is_done_with_old(switch) and result == 0 }

  var stale = 0
  _ = switch.pull(wanted, edit budget, item => if item.source == old_source { stale += 1 }, link)
  stale
}
