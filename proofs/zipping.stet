// A zip keeps to its request, holds few items, and keeps its two sides in step.
part of proved

pub type AnyZip = Zipped<Arbitrary, Arbitrary>

// How many of each side's items have gone into pairs.
spec fn lefts_paired(zip: AnyZip) -> Int { zip.left_side().passed_on - zip.left_unpaired() }
spec fn rights_paired(zip: AnyZip) -> Int { zip.right_side().passed_on - zip.right_unpaired() }

pub fn count_pairs(edit zip: AnyZip, wanted: Size, edit budget: Budget, link: PairLink) -> Int {
  claim result <= wanted

  // A side never holds more than the largest pull, or than a fixed number however much is wanted.
  claim zip.left_unpaired() <= max((old zip).left_unpaired(), min(wanted, 1024))
  claim zip.right_unpaired() <= max((old zip).right_unpaired(), min(wanted, 1024))

  // Each item that a side passes on is either held or in exactly one pair.
  claim lefts_paired(zip) == lefts_paired(old zip) + result
  claim rights_paired(zip) == rights_paired(old zip) + result

  var count = 0
  _ = zip.pull(wanted, edit budget, _ => count += 1, link)
  count
}

// The shortcut gives the next item of each side, and never jumps over one that's waiting.
pub fn take_spare_pair(edit zip: AnyZip) -> (Numbered, Numbered)? {
  claim if result is some((left, right)) {
    left.number == lefts_paired(old zip)
      and lefts_paired(zip) == left.number + 1
      and right.number == rights_paired(old zip)
      and rights_paired(zip) == right.number + 1
  }

  if zip.has_spare() { zip.take_spare() } else { none }
}
