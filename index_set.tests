test "the next member is the one that a plain search finds" (picks: List<u16>, start: u16) {
  limit = each(1, 64, 65, 4200)
  members = picks.map(pick => Int(pick) % limit)
  var set = IndexSet.full(limit)
  for number in 0..limit { set.remove(number) }
  for number in members { set.add(number) }

  from = Int(start) % limit
  expect set.has(from) == members.has(from)
  expect set.first_from(from) == members.filter(number => number >= from).min()
}
