part of trail

// After `depth` letters of the word, each letter that's above its own and below `high` is a dead
// end.
spec fn Trail.is_closed(
  self,
  depth: Int,
  prices: Prices,
  word: [Char],
  high: Char?,
  limit: Int,
) -> Bool {
  0 <= depth <= word.size and every letter: Char {
    if is_between(word.get(depth) else below_all_letters, letter, high) {
      is_dead_end(prices, @query, word[..depth] + [letter], limit)
    }
  }
}

// Returns how many letters two words begin with in common.
spec fn fork(a: [Char], b: [Char]) -> Int {
  claim 0 <= result <= a.size and result <= b.size and a[..result] == b[..result]
  claim result == a.size or result == b.size or a[result] != b[result]

  if a.is_empty() or b.is_empty() or a[0] != b[0] { 0 } else { 1 + fork(a[1..], b[1..]) }
}

// A later word leaves this one with a higher letter. That's beyond the dead end where the trail
// stops, or else that letter is a dead end itself.
proof fn branch_is_too_far(
  trail: Trail,
  prices: Prices,
  word: [Char],
  other: [Char],
  high: Char?,
  limit: Limit,
) {
  require trail.is_right(prices, limit),
    trail.is_at(prices, word, limit),
    is_leapt(word, other, none)
  require if fork(word, other) < trail.rows.size {
    trail.is_closed(fork(word, other), prices, word, high, limit)
  }

  require if high is some(end) {
    fork(word, other) < other.size and other[fork(word, other)] < end
  }

  claim distance(prices, trail.query, other) > limit

  depth = min(fork(word, other), trail.letters.size)
  dead_end_is_too_far(prices, trail.query, other, depth + 1, limit)
}

proof fn end_is_safe(trail: Trail, prices: Prices, word: [Char], limit: Limit) {
  require trail.is_right(prices, limit), trail.is_at(prices, word, limit)
  require every depth in 0..trail.rows.size { trail.is_closed(depth, prices, word, none, limit) }
  claim every other: List<Char> {
    if is_leapt(word, other, none) { distance(prices, trail.query, other) > limit }
  } by {
    branch_is_too_far(trail, prices, word, other, none, limit)
  }
}

proof fn leap_is_safe(
  trail: Trail,
  prices: Prices,
  word: [Char],
  depth: Int,
  letter: Char,
  limit: Limit,
) {
  require trail.is_right(prices, limit), trail.is_at(prices, word, limit)
  require trail.is_closed(depth, prices, word, letter, limit)
  require every deeper in depth + 1..trail.rows.size {
    trail.is_closed(deeper, prices, word, none, limit)
  }

  claim every other: List<Char> {
    if is_leapt(word, other, none) and other < word[..depth] + [letter] {
      distance(prices, trail.query, other) > limit
    }
  } by {
    at = fork(word, other)
    branch_is_too_far(trail, prices, word, other, if at == depth { letter } else { none }, limit)
  }
}

pub proof fn limit_may_fall(trail: Trail, prices: Prices, word: [Char], limit: Int, lower: Int) {
  require trail.is_at(prices, word, limit), lower <= limit
  claim trail.is_at(prices, word, lower)
}
