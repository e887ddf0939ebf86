test "the next member is the one that a plain search finds" (
  picks: List<u16>,
  removals: List<u8>,
  start: u16,
) {
  limit = each(1, 64, 65, 4200)
  var members = picks.map(pick => Int(pick) % limit)
  var set = IndexSet.full(limit)
  for number in 0..limit { set.remove(number) }
  for number in members { set.add(number) }

  // A removal is of a member or of one of its neighbors, which shares its word.
  for i, offset in removals.first_items(members.size) {
    number = (Int(picks[i]) + Int(offset) % 2) % limit
    set.remove(number)
    members.retain(member => member != number)
  }

  from = Int(start) % limit
  expect set.has(from) == members.has(from)
  expect set.first_from(from) == members.filter(number => number >= from).min()
}
