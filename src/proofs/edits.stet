part of edits

// The cost of the query's first `column` letters and the word's first `depth`.
spec fn cell(prices: Prices, query: [Char], word: [Char], column: Int, depth: Int) -> Int {
  if 0 <= column <= query.size and 0 <= depth <= word.size {
    distance(prices, query[..column], word[..depth])
  } else {
    0
  }
}

// Restates `distance` by positions: no neighbor gives a cell a lower cost, and one gives it its
// own.
proof fn cell_is_least(prices: Prices, query: [Char], word: [Char], column: Int, depth: Int) {
  require 0 <= column <= query.size, 0 <= depth <= word.size

  spec here = cell(prices, query, word, column, depth)
  spec by_inserting = cell(prices, query, word, column, depth - 1) + prices.insertion
  spec by_deleting = cell(prices, query, word, column - 1, depth) + prices.deletion
  spec by_typing = if column > 0 and depth > 0 {
    cell(prices, query, word, column - 1, depth - 1)
      + prices.of_typing(query[column - 1], word[depth - 1])
  } else {
    0
  }

  claim here
    == if column == 0 and depth == 0 {
      0
    } else if column == 0 {
      by_inserting
    } else if depth == 0 {
      by_deleting
    } else {
      min(by_typing, min(by_inserting, by_deleting))
    }
}

// The rows have the true costs of a cell and its neighbors, as far as the limit.
proof fn neighbors_are_right(
  prices: Prices,
  query: [Char],
  word: [Char],
  rows: [Row],
  column: Int,
  depth: Int,
  limit: Int,
) {
  require 0 <= column <= query.size, 0 <= depth <= word.size, rows.size == word.size + 1
  require every done, row in rows { row.is_for(prices, query, word[..done], limit) }
  claim agree(rows[depth].cost(column), cell(prices, query, word, column, depth), limit)
  claim if depth > 0 {
    agree(rows[depth - 1].cost(column), cell(prices, query, word, column, depth - 1), limit)
  }

  claim if column > 0 and depth > 0 {
    agree(rows[depth - 1].cost(column - 1), cell(prices, query, word, column - 1, depth - 1), limit)
  }
}

// A step back passes a letter that was typed correctly, or else puts one edit in front.
proof fn step_back(
  prices: Prices,
  later: [Edit],
  edits: [Edit],
  query: [Char],
  column: Int,
  end: Int,
  word: [Char],
  depth: Int,
  word_end: Int,
) {
  require 0 <= column <= end <= query.size, 0 <= depth <= word_end <= word.size
  require leads_to(prices, later, query, end, word[word_end..])
  require if edits.size == later.size {
    edits == later and end == column + 1 and word_end == depth + 1 and query[column] == word[depth]
  } else {
    edits.size > 0
      and edits[1..] == later
      and edits[0].at == column
      and edits[0].end() == end
      and edits[0].is_true(prices, query)
      and edits[0].written() == word[depth..word_end]
  }

  claim leads_to(prices, edits, query, column, word[depth..])
  claim total(edits) == total(later) + if edits.size == later.size { 0 } else { edits[0].cost }
}

proof fn rest_is_no_cheaper(
  prices: Prices,
  edits: [Edit],
  query: [Char],
  column: Int,
  word: [Char],
  depth: Int,
) {
  require 0 <= column <= query.size, 0 <= depth <= word.size
  require leads_to(prices, edits, query, column, word[depth..])
  decreases edits.size + query.size - column
  claim distance(prices, query, word) <= cell(prices, query, word, column, depth) + total(edits)

  if edits.size > 0 and edits[0].at == column {
    first = edits[0]
    word_end = depth + first.written().size
    rest_is_no_cheaper(prices, edits[1..], query, first.end(), word, word_end)
  } else if column < query.size {
    rest_is_no_cheaper(prices, edits, query, column + 1, word, depth + 1)
  }
}
