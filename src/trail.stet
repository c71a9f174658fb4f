// Follows the search from word to word. Neighbors in a sorted index share a prefix, so the rows for
// that prefix are kept, and only the rest are worked out.

import ./dead_ends { below_all_letters, dead_end_is_too_far, is_between, is_dead_end, next_letter }
import ./distance { Cell, Limit, Row, agree, are_rows_for, distance, too_far }
import ./prices { Prices }

part proofs/trail

// `letters` is the current word, as far as it's worth following. There's a row for
// each of its prefixes, including the empty one.
pub type Trail { pub readonly query: List<Char>, letters: List<Char>, rows: List<Row> }

// Each prefix of `letters` has its row.
pub spec fn Trail.is_right(self, prices: Prices, limit: Int) -> Bool {
  are_rows_for(@rows, prices, @query, @letters, limit)
}

// The trail has the whole word, or stops just before a dead end.
pub spec fn Trail.is_at(self, prices: Prices, word: [Char], limit: Int) -> Bool {
  @letters.is_prefix_of(word)
    and (@letters.size == word.size
      or is_dead_end(prices, @query, word[..@letters.size + 1], limit))
}

pub fn Trail.new(prices: Prices, query: [Char], limit: Limit) -> Trail {
  claim result.query == query and result.is_right(prices, limit)

  Trail { query, letters: [], rows: [Row.start(prices, query, limit)] }
}

// Moves to a word, and returns its cost, or else some cost that's over the limit, as the word's is.
// The limit may fall from one call to the next, but not rise.
pub fn Trail.move_to(edit self, prices: Prices, word: [Char], limit: Limit) -> Cell {
  proved require @is_right(prices, limit) and not word.has('\0')
  claim @query == old @query and @is_right(prices, limit) and @is_at(prices, word, limit)
  claim agree(result, distance(prices, @query, word), limit)

  var depth = shared_prefix_size(@letters, word)
  @letters.truncate(depth)
  @rows.truncate(depth + 1)
  while depth < word.size {
    // The trail has got this far along the word.
    invariant depth <= word.size and @letters == word[..depth] and @is_right(prices, limit)

    // An empty row isn't enough to give up on the word, since a longer entry that began in an
    // earlier row may jump over it. So this asks whether any letter at all can come next. It only
    // asks at an empty row, to keep that work out of the usual step.
    if @rows[depth].is_empty()
        and next_letter(@rows, prices, @query, @letters, below_all_letters, limit) is none {
      proof dead_end_is_too_far(prices, @query, word, depth + 1, limit)
      return too_far
    }

    @rows.push(Row.after(@rows, prices, @query, word[..depth + 1], limit))
    @letters.push(word[depth])
    depth += 1
  }

  @rows[depth].cost(@query.size)
}

// Whether `other` is a word that's passed over by a leap from `word` to `key`, or to the end.
pub spec fn is_leapt(word: [Char], other: [Char], key: List<Char>?) -> Bool {
  not other.has('\0') and word < other and if key is some(end) { other < end }
}

// Returns the key to seek next, having moved to `word`. It's after that word, and nothing between
// the two is within the limit. Returns none if nothing after the word is.
//
// The key keeps as much of the word as it can, and then has one higher letter.
pub fn Trail.leap(self, prices: Prices, word: [Char], limit: Limit) -> List<Char>? {
  proved require @is_right(prices, limit) and @is_at(prices, word, limit) and not word.has('\0')
  claim if result is some(key) { word < key and not is_dead_end(prices, @query, key, limit) }
  claim if result is some(key) { not key.has('\0') }
  claim every other: List<Char> {
    if is_leapt(word, other, result) { distance(prices, @query, other) > limit }
  }

  for depth in reverse 0..@rows.size {
    // No longer prefix of the word has a higher letter left to try.
    invariant every deeper in depth..@rows.size { @is_closed(deeper, prices, word, none, limit) }

    // Any letter may follow the whole word.
    passed = if depth < word.size { word[depth] } else { below_all_letters }
    if next_letter(@rows[..depth + 1], prices, @query, word[..depth], passed, limit)
        is some(letter) {
      proof leap_is_safe(self, prices, word, depth, letter, limit)
      return joined(word[..depth], letter)
    }
  }

  proof end_is_safe(self, prices, word, limit)
  none
}

// This allocates once, where `+` would twice.
fn joined(prefix: [Char], letter: Char) -> List<Char> {
  claim result == prefix + [letter]

  var letters = List<Char>()
  letters.reserve(prefix.size + 1)
  letters.extend(prefix)
  letters.push(letter)
  letters
}

fn shared_prefix_size(a: [Char], b: [Char]) -> Size {
  claim result <= a.size and result <= b.size and a[..result] == b[..result]

  var size: Size = 0
  while size < a.size and size < b.size and a[size] == b[size] { size += 1 }
  size
}
