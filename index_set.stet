// A set of the numbers below some limit, in which the next member is quick to find.

// `bits` has a bit for each number, and `summary` has one for each word of `bits` that isn't 0.
internal type IndexSet { bits: List<u64>, summary: List<u64> }

internal fn IndexSet.full(limit: Size) -> IndexSet {
  words = limit.ceil_div(64)
  var set = IndexSet {
    bits: List.filled(words, u64(0)),
    summary: List.filled(words.ceil_div(64), u64(0)),
  }

  for number in 0..limit { set.add(number) }
  set
}

internal inline fn IndexSet.has(self, number: Size) -> Bool {
  (@bits[number / 64] & bit(number)) != 0
}

internal fn IndexSet.add(edit self, number: Size) {
  word = number / 64
  @bits[word] |= bit(number)
  @summary[word / 64] |= bit(word)
}

internal fn IndexSet.remove(edit self, number: Size) {
  word = number / 64
  @bits[word] &= ~bit(number)
  if @bits[word] == 0 { @summary[word / 64] &= ~bit(word) }
}

// The smallest member that's at least `start`, which is below the limit.
internal fn IndexSet.first_from(self, start: Size) -> Size? {
  rest = @bits[start / 64] >> (start % 64)
  if rest != 0 { return start + rest.trailing_zeros() }

  var word = start / 64 + 1
  while word < @bits.size {
    later = @summary[word / 64] >> (word % 64)
    if later != 0 {
      word += later.trailing_zeros()
      return word * 64 + @bits[word].trailing_zeros()
    }

    word += 64 - word % 64
  }

  none
}

inline fn bit(number: Size) -> u64 { u64(1) << (number % 64) }
