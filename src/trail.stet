// Follows the search from word to word. Neighbors in a sorted index share a prefix, so the rows for
// that prefix are kept, and only the rest are worked out.

import ./distance { Cell, Limit, Row }
import ./prices { Prices }

// `letters` is the current word, up to the first letter that makes it hopeless. There's a row for
// each of its prefixes, including the empty one.
pub type Trail { query: List<Char>, letters: List<Char>, rows: List<Row> }

pub fn Trail.new(prices: Prices, query: [Char], limit: Limit) -> Trail {
  Trail { query, letters: [], rows: [Row.start(prices, query, limit)] }
}

// Moves to a word, and returns its cost, or else some cost that's over the limit, as the word's is.
// The limit may fall from one call to the next, but not rise.
pub fn Trail.move_to(edit self, prices: Prices, word: [Char], limit: Limit) -> Cell {
  var depth = shared_prefix_size(@letters, word)
  @letters.truncate(depth)
  @rows.truncate(depth + 1)
  while depth < word.size and not @rows[depth].is_hopeless() {
    @rows.push(@rows[depth].next(prices, @query, word[depth], limit))
    @letters.push(word[depth])
    depth += 1
  }

  @rows[depth].cost(@query.size)
}

// Returns the key to seek next, having moved to `word`. It's after that word, and nothing between
// the two is within the limit. Returns none if nothing after the word is.
//
// The key keeps as much of the word as it can, and then has one higher letter.
pub fn Trail.leap(self, prices: Prices, word: [Char], limit: Limit) -> List<Char>? {
  for depth, row in reverse @rows {
    // Any letter may follow the whole word. None is 0, so that stands for the word's end.
    passed = if depth < word.size { word[depth] } else { '\0' }
    if row.next_letter(prices, @query, passed, limit) is some(letter) {
      return word[..depth] + [letter]
    }
  }

  none
}

fn shared_prefix_size(a: [Char], b: [Char]) -> Size {
  var size: Size = 0
  while size < a.size and size < b.size and a[size] == b[size] { size += 1 }
  size
}
