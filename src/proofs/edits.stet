part of edits

// The cost of the query's first `column` letters and the word's first `depth`.
spec fn cell(prices: Prices, query: [Char], word: [Char], column: Int, depth: Int) -> Int {
  if 0 <= column <= query.size and 0 <= depth <= word.size {
    distance(prices, query[..column], word[..depth])
  } else {
    0
  }
}

// The rows have the true costs of a cell and its neighbors, as far as the limit.
proof fn neighbors_are_right(
  prices: Prices,
  query: [Char],
  word: [Char],
  rows: [Row],
  column: Int,
  depth: Int,
  limit: Int,
) {
  require 0 <= column <= query.size, 0 <= depth <= word.size, rows.size == word.size + 1
  require every done, row in rows { row.is_for(prices, query, word[..done], limit) }
  claim agree(rows[depth].cost(column), cell(prices, query, word, column, depth), limit)
  claim if depth > 0 {
    agree(rows[depth - 1].cost(column), cell(prices, query, word, column, depth - 1), limit)
  }

  claim if column > 0 and depth > 0 {
    agree(rows[depth - 1].cost(column - 1), cell(prices, query, word, column - 1, depth - 1), limit)
  }
}

// The rows tell whether a longer entry is the last step of a cheapest way to a cell.
proof fn longer_entry_explains(
  one: LongerEntry,
  prices: Prices,
  query: [Char],
  word: [Char],
  rows: [Row],
  column: Int,
  depth: Int,
  limit: Int,
) {
  require 0 <= column <= query.size,
    0 <= depth <= word.size,
    are_rows_for(rows, prices, query, word, limit)
  require distance(prices, query[..column], word[..depth]) <= limit
  claim explains(one, prices, query, word, column, depth)
    == (applies(one, query, word, column, depth)
      and rows[depth].cost(column)
        == rows[depth - one.meant.size].cost(column - one.typed.size) + one.price)
}

// A step back puts one edit in front of the later ones.
proof fn step_back(
  prices: Prices,
  query: [Char],
  word: [Char],
  edits: [Edit],
  later: [Edit],
  depth: Size,
) {
  require edits.size > 0, edits[1..] == later, edits[0].is_true(prices, query)
  require depth <= word.size, edits[0].written().is_prefix_of(word[depth..])
  require leads_to(prices, later, query, edits[0].end(), word[depth + edits[0].written().size..])
  claim leads_to(prices, edits, query, edits[0].at, word[depth..])
  claim total(edits) == total(later) + edits[0].cost
}

proof fn rest_is_no_cheaper(
  prices: Prices,
  edits: [Edit],
  query: [Char],
  column: Int,
  word: [Char],
  depth: Int,
) {
  require 0 <= column <= query.size, 0 <= depth <= word.size
  require leads_to(prices, edits, query, column, word[depth..])
  decreases edits.size + query.size - column
  claim distance(prices, query, word) <= cell(prices, query, word, column, depth) + total(edits)

  if edits.size > 0 and edits[0].at == column {
    first = edits[0]
    word_end = depth + first.written().size
    cost_table.last_step(prices, query, word, first.end(), word_end)
    rest_is_no_cheaper(prices, edits[1..], query, first.end(), word, word_end)
  } else if column < query.size {
    cost_table.last_step(prices, query, word, column + 1, depth + 1)
    rest_is_no_cheaper(prices, edits, query, column + 1, word, depth + 1)
  }
}
